#!/usr/bin/env python3
"""Tests that the built daemon says so when it has to kill a play's process."""
import time
from pathlib import Path

from harness import ask, bang, command, is_on, running, switched_on, try_each, wait_for

PATIENT = """#!/bin/sh
trap './off; exit' TERM
sleep $3 &
: > on
wait
"""

WARNING = "speaker n may still be on"


def count_warnings():
    return Path("log").read_text().count(WARNING)


def slow_switch_off(is_crashed):
    with switched_on(PATIENT, switch_off=5) as daemon:
        began = time.monotonic()
        hold = command("movement", "X")
        assert hold.returncode == 1 and WARNING in hold.stderr, "a false ok"
        assert time.monotonic() - began < 1 and "aircraft X" in ask("status")
        if is_crashed:
            daemon.kill()
            daemon.wait()
            with running(bang(), "./relay", open("log", "a"), is_restart=True):
                carry_on()
        else:
            carry_on()


def carry_on():
    assert "aircraft X" in ask("status") and command("movement", "X").returncode == 0
    Path("on").unlink()
    ask({"clear": "X"})
    wait_for(is_on)
    assert count_warnings() == 1


def quick_switch_off():
    with switched_on(PATIENT):
        assert command("movement", "X").returncode == 0 and not is_on() and count_warnings() == 0


if __name__ == "__main__":
    try_each(slow_switch_off, [(False,), (True,)])
    quick_switch_off()
