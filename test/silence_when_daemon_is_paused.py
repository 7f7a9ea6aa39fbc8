#!/usr/bin/env python3
"""Tests that SIGSTOP ends the built daemon's play, and that the plays it missed aren't made up."""
import signal
import time
from pathlib import Path

from harness import (
    RELAY, ask, count_starts, hold_has_to_kill, is_switched_off, send_signal, serving, start_play,
    wait_for, write_script,
)

# This player notes when it started, and ends at once, so only the turns keep plays apart.
Path("brief").write_text("#!/bin/sh\ncat /proc/uptime >> starts\n")
Path("brief").chmod(0o755)
Path("starts").touch()


def times_in(file):
    return [float(line.split()[0]) for line in Path(file).read_text().splitlines()]


with serving(player="./brief") as daemon:
    ask({"sighting": ["gulls", {"x": 500, "y": 200}]})
    wait_for(lambda: times_in("starts"))
    daemon.send_signal(signal.SIGSTOP)
    time.sleep(15)
    before = len(times_in("starts"))
    [woke] = times_in("/proc/uptime")
    daemon.send_signal(signal.SIGCONT)
    wait_for(lambda: len(times_in("starts")) >= before + 4)

# A gap is at least a second. A busy machine can only make a play later.
for gaps, start in enumerate(times_in("starts")[before:], 1):
    assert start >= woke + gaps, f"play {gaps} came {start - woke:.2f} s after the pause"

for seconds in [3, 10]:
    Path("starts").unlink()
    with serving(player=write_script("relay", RELAY)) as daemon:
        start_play()
        daemon.send_signal(signal.SIGSTOP)
        paused = time.monotonic()
        wait_for(is_switched_off, 2, "the play went on")
        time.sleep(paused + seconds - time.monotonic())
        woke = time.monotonic()
        daemon.send_signal(signal.SIGCONT)
        wait_for(lambda: count_starts() == 2)
        assert time.monotonic() >= woke + 1 and "stopped early" in ask("status")

Path("starts").unlink()
with serving(player="./relay") as daemon:
    start_play()
    send_signal(daemon, "watchdog", signal.SIGSTOP)
    hold_has_to_kill()
    assert is_switched_off(), "a paused watchdog"
