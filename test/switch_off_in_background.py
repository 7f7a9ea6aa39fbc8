#!/usr/bin/env python3
"""Tests that what a player doesn't wait for is part of the built daemon's play."""
import time

from harness import ask, bang, command, is_on, switched_on, try_each, wait_for

HASTY = """#!/bin/sh
trap './off & exit' TERM
sleep $3 &
: > on
wait
./off &
"""

WHOLE_JOB = """#!/bin/sh
(trap './off; exit' TERM; sleep $3 & : > on; wait; ./off) &
"""


def hold_waits_for_switch_off(player):
    with switched_on(player):
        assert "playing" in ask("status")
        assert command("movement", "X").returncode == 0 and not is_on(), "a false ok"
        assert "stopped early" in ask("status")


def crash_leaves_time_to_switch_off():
    with switched_on(HASTY) as daemon:
        daemon.kill()
        wait_for(lambda: not is_on(), 1, "the speaker was left on")


def play_lasts_until_switched_off(player):
    with switched_on(player, bang(seconds=2, rest=600)):
        began = time.monotonic()
        wait_for(lambda: "playing" not in ask("status"))
        assert not is_on() and time.monotonic() - began > 1.5 and "finished" in ask("status")


def failure_is_not_hidden(seconds):
    with switched_on(f"#!/bin/sh\nsleep {seconds} &\n: > on\nexit 1\n", bang(seconds=1, rest=600)):
        wait_for(lambda: "playing" not in ask("status"), 5)
        assert "player failed" in ask("status")


if __name__ == "__main__":
    try_each(hold_waits_for_switch_off, [(HASTY,)] * 10 + [(WHOLE_JOB,)])
    crash_leaves_time_to_switch_off()
    try_each(play_lasts_until_switched_off, [(HASTY,), (WHOLE_JOB,)])
    try_each(failure_is_not_hidden, [(0.5,), (20,)])
