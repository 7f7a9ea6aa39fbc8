#!/usr/bin/env python3
"""Tests that the built daemon works as usual, or refuses to start, whatever signal it finds ignored or blocked."""
import itertools
import signal

from harness import (
    POLITE, command, is_answering, is_silent, launched, log_text, set_up, start_play, try_each, wait_for,
)


def ignore(number):
    signal.signal(number, signal.SIG_IGN)


def block(number):
    signal.pthread_sigmask(signal.SIG_BLOCK, [number])


def check(spoil, number):
    set_up(POLITE)
    with launched(prepare=lambda: spoil(number)) as daemon:
        wait_for(lambda: daemon.poll() is not None or is_answering())
        if daemon.poll() is not None:
            assert daemon.returncode == 1 and "SIGTERM is ignored" in log_text()
            assert (spoil, number) == (ignore, signal.SIGTERM), "it had no need to refuse"
            return

        start_play()
        assert command("movement", "X").returncode == 0 and is_silent(), "the speaker was left on"
        daemon.terminate()
        assert daemon.wait(5) == 0


if __name__ == "__main__":
    numbers = sorted(set(signal.Signals) - {signal.SIGKILL, signal.SIGSTOP})
    try_each(check, list(itertools.product([ignore, block], numbers)))
