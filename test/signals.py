#!/usr/bin/env python3
"""Tests that no signal to the built daemon leaves a sound playing that a hold can't stop."""
import os
import resource
import signal
import time
from concurrent.futures import ProcessPoolExecutor

from harness import command, is_sounding, running, start_play

# A Stet program can't catch these, and README.md says what they do.
PAUSES = {signal.SIGSTOP, signal.SIGTTIN, signal.SIGTTOU}


def leaves_sound(number):
    os.mkdir(number.name)
    os.chdir(number.name)
    with running(log=open("log", "w")) as daemon:
        start_play()
        daemon.send_signal(number)

        # Either the daemon takes the hold, or it has died and taken its player along.
        command("movement", "A")
        deadline = time.monotonic() + 2
        while is_sounding() and time.monotonic() < deadline:
            time.sleep(0.02)
        is_left = is_sounding()
    os.chdir("..")
    return is_left


if __name__ == "__main__":
    resource.setrlimit(resource.RLIMIT_CORE, (0, 0))
    numbers = sorted(set(signal.Signals) - PAUSES)
    with ProcessPoolExecutor(4) as pool:
        harmful = [n.name for n, is_left in zip(numbers, pool.map(leaves_sound, numbers)) if is_left]
    assert not harmful, harmful
