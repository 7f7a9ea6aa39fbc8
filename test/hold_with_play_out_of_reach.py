#!/usr/bin/env python3
"""Tests that the built daemon doesn't take a play to be over while any of it is out of reach."""
import os
import signal
import time
from pathlib import Path

from harness import ask, command, is_sounding, kill_together, parent_of, running, serving, start_play, wait_for

# Its parent is the process that keeps track of all that it starts. It sounds until `on` is removed.
Path("stray").write_text("""#!/bin/sh
echo $PPID >> trackers
flock sounding timeout 30 sh -c 'while test -e on; do sleep 0.05; done'
""")
Path("stray").chmod(0o755)


def trackers():
    return [int(line) for line in Path("trackers").read_text().split()]


for request in ["movement A", "quiet 1h", "sighting rooks 500 40"]:
    # A turn comes within 2 s.
    for delay in [0, 2.5]:
        Path("trackers").write_text("")
        Path("on").touch()
        with serving(player="./stray", log=open("log", "w")):
            start_play()
            kill_together([parent_of(trackers()[0]), trackers()[0]])
            time.sleep(delay)
            assert len(trackers()) == 1, "another play began on top of it"
            outcome = command(*request.split())
            assert is_sounding() and outcome.returncode == 1, f"{request} was acknowledged"
            assert "won't stop" in outcome.stderr

            os.remove("on")
            wait_for(lambda: "playing" not in ask("status"))
            assert command(*request.split()).returncode == 0 and not is_sounding()

Path("trackers").write_text("")
Path("on").touch()
with running(player="./stray") as daemon:
    start_play()
    os.kill(trackers()[0], signal.SIGKILL)
daemon.wait()
with serving(player="./stray", is_restart=True):
    assert command("movement", "A").returncode == 1 or not is_sounding(), "a false ok after a restart"
