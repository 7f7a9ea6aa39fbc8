#!/usr/bin/env python3
"""Tests that what a player doesn't wait for is part of the built daemon's play."""
import time

from harness import airfield, ask, command, is_silent, running, set_up, start_play, try_each, wait_for

HASTY = """trap './off & exit' TERM
sleep $3 &
: > on
wait
./off &
"""

WHOLE_JOB = """(trap './off; exit' TERM; sleep $3 & : > on; wait; ./off) &
"""


def hold_waits_for_switch_off(player):
    set_up(player)
    with running():
        start_play()
        assert "playing" in ask("status")
        assert command("movement", "X").returncode == 0 and is_silent(), "a false ok"
        assert "stopped early" in ask("status")


def crash_leaves_time_to_switch_off():
    set_up(HASTY)
    with running() as daemon:
        start_play()
        daemon.kill()
        wait_for(is_silent, 1, "the speaker was left on")


def play_lasts_until_switched_off(player):
    set_up(player, airfield(seconds=2, rest=600))
    with running():
        start_play()
        began = time.monotonic()
        wait_for(lambda: "playing" not in ask("status"))
        assert is_silent() and time.monotonic() - began > 1.5 and "finished" in ask("status")


def failure_is_not_hidden(seconds):
    set_up(f"sleep {seconds} &\n: > on\nexit 1\n", airfield(seconds=1, rest=600))
    with running():
        start_play()
        wait_for(lambda: "playing" not in ask("status"), 5)
        assert "player failed" in ask("status")


if __name__ == "__main__":
    try_each(hold_waits_for_switch_off, [(HASTY,)] * 10 + [(WHOLE_JOB,)])
    crash_leaves_time_to_switch_off()
    try_each(play_lasts_until_switched_off, [(HASTY,), (WHOLE_JOB,)])
    try_each(failure_is_not_hidden, [(0.5,), (20,)])
