#!/usr/bin/env python3
"""Tests that a quick switch-off finishes, however it's started and however the built daemon's play ends."""
import itertools
import signal

from harness import (
    airfield, ask, command, is_silent, running, send_signal, set_up, start_play, try_each, wait_for,
    write_script,
)

# Ways for one process to start another.
STARTS = {
    "waited for": "{}",
    "in the background": "{} &",
    "detached": "setsid -f {} < /dev/null > /dev/null 2>&1 20<&-",
}

ENDINGS = ["natural", "overrun", "hold", "daemon killed", "watchdog killed", "helper killed"]


def check(job_start, off_start, ending):
    switch_off = STARTS[off_start].format("./off")
    length = 0.5 if ending == "natural" else 20
    write_script("job", f"trap '{switch_off}\nexit' TERM\nsleep {length} &\n: > on\nwait\n{switch_off}\n")
    player = f"{STARTS[job_start].format('./job')}\nexit\n"
    set_up(player, airfield(seconds=1 if ending == "overrun" else 20, rest=600))
    with running() as daemon:
        start_play()
        if ending == "hold":
            assert command("movement", "X").returncode == 0 and is_silent(), "a false ok"
        elif ending.endswith("killed"):
            send_signal(daemon, ending.split()[0], signal.SIGKILL)
            wait_for(is_silent, 1, "the speaker was left on")
        else:
            wait_for(lambda: "finished" in ask("status"))
            assert is_silent(), "the speaker was left on"


if __name__ == "__main__":
    try_each(check, list(itertools.product(STARTS, STARTS, ENDINGS)))
