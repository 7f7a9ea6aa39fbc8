#!/usr/bin/env python3
"""Tests a play and a hold, with each choice of the built program's three processes killed."""
import contextlib
import itertools
import time
from pathlib import Path

from harness import (
    SOUND_UNTIL_END, STUBBORN, ask, command, is_silent, kill_together, log_text, running, set_up,
    start_play, starts, try_each, wait_for,
)

# Ways for a player to start the process that makes its sound.
PYTHON = "python3 -c 'import sys; from subprocess import *; Popen(sys.argv[1:], {})'"
CHILDREN = {
    "plain": f"{SOUND_UNTIL_END} &",
    "redirected": f"(trap '' TERM; exec setsid {SOUND_UNTIL_END}) > /dev/null 2>&1 &",
    "only input": PYTHON.format("stdout=DEVNULL, stderr=DEVNULL") + f" {SOUND_UNTIL_END}",
    "nothing": PYTHON.format("stdin=DEVNULL, stdout=DEVNULL, stderr=DEVNULL") + f" setsid {SOUND_UNTIL_END}",
}


def speaker_is_switched_off(*victims):
    set_up(STUBBORN)
    with running() as daemon:
        start_play()
        kill_together(daemon, *victims)
        wait_for(is_silent, 1, "the speaker was left on")


def hold_tells_the_truth(victims, child):
    set_up(f"{CHILDREN[child]}\nexec sleep 30\n")
    with contextlib.ExitStack() as stack:
        stack.callback(Path("end").touch)
        daemon = stack.enter_context(running())
        start_play()
        kill_together(daemon, *victims)
        if "daemon" in victims:
            stack.enter_context(running())

        if is_out_of_reach(victims):
            time.sleep(2.5)  # A turn comes within 2 s.
            assert len(starts()) == 1, "another play began on top of it"
        hold = command("movement", "A")
        assert hold.returncode == 1 or is_silent(), "a false ok"
        assert "aircraft A" in ask("status")
        if is_out_of_reach(victims):
            assert hold.returncode == 1 and "may still be heard" in hold.stderr
            time.sleep(1)
            lines = [line for line in log_text().splitlines() if "skipped a turn" not in line]
            assert sum("won't stop" in line for line in lines) == 1 and len(lines) < 10, "a noisy log"
            Path("end").touch()

        wait_for(is_silent, 2, "the sound went on")
        wait_for(lambda: "playing" not in ask("status"))
        assert command("movement", "A").returncode == 0
        before = len(starts())
        ask({"clear": "A"})
        wait_for(lambda: len(starts()) > before)


def is_out_of_reach(victims):
    return "watchdog" in victims and "helper" in victims


if __name__ == "__main__":
    try_each(speaker_is_switched_off, [("daemon",), ("watchdog",), ("daemon", "watchdog")])

    # README.md gives the limit: a child that keeps nothing open can't be seen once it's out of reach.
    crashes = [victims for n in [1, 2, 3] for victims in itertools.combinations(["daemon", "watchdog", "helper"], n)]
    cases = itertools.product(crashes, CHILDREN)
    try_each(hold_tells_the_truth, [case for case in cases if case[1] != "nothing" or not is_out_of_reach(case[0])])
