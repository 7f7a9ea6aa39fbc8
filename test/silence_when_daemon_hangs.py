#!/usr/bin/env python3
"""Tests that a play stops whichever system call the built daemon hangs in."""
import contextlib
import os
import shutil
import subprocess
import sys
import time
from pathlib import Path

from harness import (
    AIRFIELD, RELAY, ask, connect, count_starts, hold_has_to_kill, is_switched_off, serving, start_play,
    try_each, wait_for, write_script,
)

RESTFUL = {**AIRFIELD, "sounds": [{"name": "hawk", "seconds": 8, "rest_seconds": 60}]}

# It fills the pipe that the daemon has stopped reading, and still has to print as it switches off.
CHATTY = RELAY.replace("wait\n", "(sleep 1; yes $(seq 100)) &\nwait\n")


@contextlib.contextmanager
def hanging(daemon, call, nth=1, delay="4s"):
    """Delays the daemon's nth such call. Only a write to the log counts as a write."""
    options = ["-P", "log"] if call == "write" else []
    options += ["-e", f"inject=/^{call}:delay_enter={delay}:when={nth}"]
    words = ["strace", "-f", "-o", "/dev/null", "-p", str(daemon.pid), *options]
    with subprocess.Popen(words, stderr=subprocess.PIPE) as tracer:
        try:
            assert any(b"attached" in line for line in tracer.stderr)
            yield
        finally:
            tracer.terminate()


def post(request):
    client = connect()
    client.sendall(request + b"\n")
    return client


def check(call, is_chatty):
    player = CHATTY if is_chatty else RELAY
    with serving(RESTFUL, write_script("relay", player), open("log", "w")) as daemon:
        start_play()
        with hanging(daemon, call):
            client = post(b'{"sighting": ["gulls", {"x": 500, "y": 210}]}')
            wait_for(is_switched_off, 2, "the play went on")
            assert b"ok" in client.recv(1000)
        wait_for(lambda: "stopped early" in ask("status"))
        assert "resting for" in ask("status")
        assert is_chatty or "player: off" in Path("log").read_text()


def hold_comes_as_log_hangs():
    with serving(RESTFUL, write_script("relay", RELAY), open("log", "w")) as daemon:
        # The third line is written between the play's choice and its start.
        with hanging(daemon, "write", nth=3):
            ask({"sighting": ["gulls", {"x": 500, "y": 200}]})
            wait_for(lambda: "play 1" in Path("log").read_text())
            post(b'{"sighting": ["gulls", {"x": 500, "y": 210}]}')
            time.sleep(2)
            had_started = count_starts() > 0  # On a busy machine, that sighting may come too late.
            assert b"ok" in post(b'{"movement": "A"}').recv(1000)
        assert had_started or "never started" in ask("status"), "a play started after the hold"


def busy_daemon_plays_on():
    with serving(player=write_script("relay", RELAY), log=open("log", "w")) as daemon:
        start_play()
        with hanging(daemon, "write", nth="1+", delay="100ms"):
            crowd = [post(b'{"sighting": ["gulls", {"x": 500, "y": 210}]}') for _ in range(30)]
            assert all(b"ok" in client.recv(1000) for client in crowd)
        hold_has_to_kill()
        assert "watchdog" not in Path("log").read_text(), "a busy daemon was taken to be stuck"


if __name__ == "__main__":
    if not shutil.which("strace"):
        Path(os.environ["SKIP_FILE"]).write_text("this machine has no strace")
        sys.exit()

    calls = ["rename", "write", "fsync", "accept", "openat"]
    try_each(check, [(call, False) for call in calls] + [("rename", True)])
    hold_comes_as_log_hangs()
    busy_daemon_plays_on()
