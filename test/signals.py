#!/usr/bin/env python3
"""Tests that Ctrl-Z doesn't leave a sound playing that no hold can stop."""
import signal

from harness import hold_stops_play, serving, start_play

with serving() as daemon:
    start_play()
    daemon.send_signal(signal.SIGTSTP)
    hold_stops_play("Ctrl-Z")
