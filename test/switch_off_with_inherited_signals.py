#!/usr/bin/env python3
"""Tests that the built daemon works as usual, or refuses to start, whatever signal it finds ignored or blocked."""
import itertools
import json
import signal
import subprocess
from pathlib import Path

from harness import (
    OFF, PATIENT, PROGRAM, ask, bang, become_job, command, is_on, try_each, wait_for, write_script,
)


def ignore(number):
    signal.signal(number, signal.SIG_IGN)


def block(number):
    signal.pthread_sigmask(signal.SIG_BLOCK, [number])


def check(spoil, number):
    Path("airfield.json").write_text(json.dumps(bang()))
    write_script("off", OFF.format(seconds=0.1))
    daemon = subprocess.Popen(
        [PROGRAM, "serve", "--airfield", "airfield.json", "--player", write_script("relay", PATIENT)],
        stderr=open("log", "w"),
        preexec_fn=lambda: (become_job(), spoil(number)),
    )
    try:
        wait_for(lambda: daemon.poll() is not None or command("status").returncode == 0)
        if daemon.poll() is not None:
            assert daemon.returncode == 1 and "SIGTERM is ignored" in Path("log").read_text()
            assert (spoil, number) == (ignore, signal.SIGTERM), "it had no need to refuse"
            return

        ask({"sighting": ["a", {"x": 550, "y": 250}]})
        wait_for(is_on)
        assert command("movement", "X").returncode == 0 and not is_on(), "the speaker was left on"
        daemon.terminate()
        assert daemon.wait(5) == 0
    finally:
        daemon.kill()


if __name__ == "__main__":
    numbers = sorted(set(signal.Signals) - {signal.SIGKILL, signal.SIGSTOP})
    try_each(check, list(itertools.product([ignore, block], numbers)))
