#!/usr/bin/env python3
"""Tests that a player that prints, as aplay does, is heard whatever has become of the log."""
import os
from pathlib import Path

from harness import serving, start_play

Path("chatty").write_text('#!/bin/sh\necho "Playing $2" >&2\nexec ./player "$@"\n')
Path("chatty").chmod(0o755)

reader, writer = os.pipe()
with serving(player="./chatty", log=writer):
    os.close(reader)
    start_play()
