#!/usr/bin/env python3
"""Tests that no signal to the built daemon leaves a speaker on that a hold can't switch off."""
import os
import resource
import signal

from harness import RELAY, command, is_switched_off, running, start_play, try_each, wait_for, write_script

PAUSES = {signal.SIGSTOP, signal.SIGTTIN, signal.SIGTTOU}


def check(number):
    with running(player=write_script("relay", RELAY), log=open("log", "w")) as daemon:
        start_play()
        os.killpg(daemon.pid, number)

        # Either the daemon takes the hold, or the play has to stop by itself.
        if number not in PAUSES:
            command("movement", "A")
        wait_for(is_switched_off, 2, "the speaker was left on")


if __name__ == "__main__":
    resource.setrlimit(resource.RLIMIT_CORE, (0, 0))
    try_each(check, [(number,) for number in signal.Signals])
