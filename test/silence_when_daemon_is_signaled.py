#!/usr/bin/env python3
"""Tests that no signal to the built daemon leaves a speaker on that a hold can't switch off."""
import os
import resource
import signal

from harness import STUBBORN, command, is_silent, running, set_up, start_play, try_each, wait_for

PAUSES = {signal.SIGSTOP, signal.SIGTTIN, signal.SIGTTOU}


def check(number):
    set_up(STUBBORN)
    with running() as daemon:
        start_play()
        os.killpg(daemon.pid, number)

        # Either the daemon takes the hold, or the play has to stop by itself.
        if number not in PAUSES:
            command("movement", "A")
        wait_for(is_silent, 2, "the speaker was left on")


if __name__ == "__main__":
    resource.setrlimit(resource.RLIMIT_CORE, (0, 0))
    try_each(check, [(number,) for number in signal.Signals])
