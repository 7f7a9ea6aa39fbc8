#!/usr/bin/env python3
"""Tests that the built daemon doesn't take a play to be over while any of it is out of reach."""
import os
import signal
import time
from pathlib import Path

from harness import (
    ask, command, count_starts, is_sounding, kill_together, running, send_signal, serving, start_play,
    wait_for,
)

# It sounds until `on` is removed.
Path("stray").write_text("""#!/bin/sh
echo >> starts
flock sounding timeout 30 sh -c 'while test -e on; do sleep 0.05; done'
""")
Path("stray").chmod(0o755)

for request in ["movement A", "quiet 1h", "sighting rooks 500 40"]:
    # A turn comes within 2 s.
    for delay in [0, 2.5]:
        Path("starts").write_text("")
        Path("on").touch()
        with serving(player="./stray", log=open("log", "w")) as daemon:
            start_play()
            kill_together(daemon, "watchdog", "helper")
            time.sleep(delay)
            assert count_starts() == 1, "another play began on top of it"
            outcome = command(*request.split())
            assert is_sounding() and outcome.returncode == 1, f"{request} was acknowledged"
            assert "won't stop" in outcome.stderr

            os.remove("on")
            wait_for(lambda: "playing" not in ask("status"))
            assert command(*request.split()).returncode == 0 and not is_sounding()

Path("starts").write_text("")
Path("on").touch()
with running(player="./stray") as daemon:
    start_play()
    send_signal(daemon, "helper", signal.SIGKILL)
daemon.wait()
with serving(player="./stray", is_restart=True):
    assert command("movement", "A").returncode == 1 or not is_sounding(), "a false ok after a restart"
