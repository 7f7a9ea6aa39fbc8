#!/usr/bin/env python3
"""Tests the built daemon with a player that gets out of its reach."""
import os
import signal
from pathlib import Path

from harness import exchange, is_sounding, serving, start_play, wait_for

# Its parent is the process that keeps track of all that it starts.
Path("stray").write_text("#!/bin/sh\necho $PPID > tracker\nflock sounding sleep 3\n")
Path("stray").chmod(0o755)

with serving(player="./stray"):
    start_play()
    os.kill(int(Path("tracker").read_text()), signal.SIGKILL)
    assert "won't stop" in exchange(b'{"movement": "A"}\n').get("error", ""), "acknowledged"
    wait_for(lambda: not is_sounding())
