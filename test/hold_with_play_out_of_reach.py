#!/usr/bin/env python3
"""Tests that the built daemon doesn't take a play to be over while any of it is out of reach."""
import signal
import time
from pathlib import Path

from harness import (
    SOUND_UNTIL_END, ask, command, is_silent, is_sounding, kill_together, running, send_signal, serving,
    set_up, start_play, starts, wait_for,
)

for request in ["movement A", "quiet 1h", "sighting rooks 500 40"]:
    # A turn comes within 2 s.
    for delay in [0, 2.5]:
        set_up(SOUND_UNTIL_END)
        with serving() as daemon:
            start_play()
            kill_together(daemon, "watchdog", "helper")
            time.sleep(delay)
            assert len(starts()) == 1, "another play began on top of it"
            outcome = command(*request.split())
            assert is_sounding() and outcome.returncode == 1, f"{request} was acknowledged"
            assert "won't stop" in outcome.stderr

            Path("end").touch()
            wait_for(lambda: "playing" not in ask("status"))
            assert command(*request.split()).returncode == 0 and is_silent()

set_up(SOUND_UNTIL_END)
with running() as daemon:
    start_play()
    send_signal(daemon, "helper", signal.SIGKILL)
daemon.wait()
with serving():
    assert command("movement", "A").returncode == 1 or is_silent(), "a false ok after a restart"
