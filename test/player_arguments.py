#!/usr/bin/env python3
"""Tests that the built daemon's player gets its three arguments untouched, and none of the watchdog's orders."""
from pathlib import Path

from harness import PLAIN, airfield, serving, set_up, start_play

NOSY = f"""printf '%s\\n' "$@" > arguments
cat /proc/$$/environ > variables
{PLAIN}"""

speaker = {"name": "north fence", "at": {"x": 500, "y": 80}, "reach": 600}
sound = {"name": "gull call; $HOME", "seconds": 1.5, "rest_seconds": 600}

set_up(NOSY, airfield(speakers=[speaker], sounds=[sound]))
with serving():
    start_play()

assert Path("arguments").read_text() == "north fence\ngull call; $HOME\n2\n"
variables = Path("variables").read_bytes().split(b"\0")
assert any(each.startswith(b"PATH=") for each in variables), "its variables weren't noted"
assert not any(each.startswith(b"SCARE_WATCHDOG") for each in variables)
