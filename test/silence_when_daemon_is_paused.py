#!/usr/bin/env python3
"""Tests that SIGSTOP ends the built daemon's play, and that the plays it missed aren't made up."""
import signal
import time
from pathlib import Path

from harness import (
    STUBBORN, ask, hold_has_to_kill, is_silent, send_signal, serving, set_up, start_play, starts,
    wait_for,
)

# This player ends at once, so only the turns keep plays apart.
set_up("exit\n")
with serving() as daemon:
    ask({"sighting": ["a", {"x": 550, "y": 250}]})
    wait_for(starts)
    daemon.send_signal(signal.SIGSTOP)
    time.sleep(15)
    before = len(starts())
    woke = float(Path("/proc/uptime").read_text().split()[0])
    daemon.send_signal(signal.SIGCONT)
    wait_for(lambda: len(starts()) >= before + 4)

# A gap is at least a second. A busy machine can only make a play later.
for gaps, start in enumerate(starts()[before:], 1):
    assert start >= woke + gaps, f"play {gaps} came {start - woke:.2f} s after the pause"

for seconds in [3, 10]:
    set_up(STUBBORN)
    with serving() as daemon:
        start_play()
        daemon.send_signal(signal.SIGSTOP)
        paused = time.monotonic()
        wait_for(is_silent, 2, "the play went on")
        time.sleep(paused + seconds - time.monotonic())
        woke = time.monotonic()
        daemon.send_signal(signal.SIGCONT)
        wait_for(lambda: len(starts()) == 2)
        assert time.monotonic() >= woke + 1 and "stopped early" in ask("status")

set_up(STUBBORN)
with serving() as daemon:
    start_play()
    send_signal(daemon, "watchdog", signal.SIGSTOP)
    hold_has_to_kill()
    assert is_silent(), "a paused watchdog"
