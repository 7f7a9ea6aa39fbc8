#!/usr/bin/env python3
"""Tests that a quick switch-off finishes, however it's started and however the built daemon's play ends."""
import itertools
import signal

from harness import ask, bang, command, is_on, send_signal, switched_on, try_each, wait_for, write_script

# Ways for one process to start another.
STARTS = {
    "waited for": "{}",
    "in the background": "{} &",
    "detached": "setsid -f {} < /dev/null > /dev/null 2>&1 20<&-",
}

ENDINGS = ["natural", "overrun", "hold", "daemon killed", "watchdog killed", "helper killed"]


def check(job_start, off_start, ending):
    switch_off = STARTS[off_start].format("./off")
    length = 0.5 if ending == "natural" else 20
    write_script("job", f"#!/bin/sh\ntrap '{switch_off}\nexit' TERM\nsleep {length} &\n: > on\nwait\n{switch_off}\n")
    player = f"#!/bin/sh\n{STARTS[job_start].format('./job')}\nexit\n"
    with switched_on(player, bang(seconds=1 if ending == "overrun" else 20, rest=600)) as daemon:
        if ending == "hold":
            assert command("movement", "X").returncode == 0 and not is_on(), "a false ok"
        elif ending.endswith("killed"):
            send_signal(daemon, ending.split()[0], signal.SIGKILL)
            wait_for(lambda: not is_on(), 1, "the speaker was left on")
        else:
            wait_for(lambda: "finished" in ask("status"))
            assert not is_on(), "the speaker was left on"


if __name__ == "__main__":
    try_each(check, list(itertools.product(STARTS, STARTS, ENDINGS)))
