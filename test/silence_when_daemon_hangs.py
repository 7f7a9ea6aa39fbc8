#!/usr/bin/env python3
"""Tests that a play stops whichever system call the built daemon hangs in."""
import contextlib
import os
import shutil
import subprocess
import sys
import time
from pathlib import Path

from harness import (
    STUBBORN, airfield, ask, connect, hold_has_to_kill, is_silent, log_text, serving, set_up, start_play,
    starts, try_each, wait_for,
)

RESTFUL = airfield(seconds=8, rest=60)

# It fills the pipe that the daemon has stopped reading, and still has to print as it switches off.
CHATTY = STUBBORN.replace("wait\n", "(sleep 1; yes $(seq 100)) &\nwait\n")


@contextlib.contextmanager
def hanging(daemon, call, nth=1, delay="4s"):
    """Delays the daemon's nth such call. Only a write to the log counts as a write."""
    options = ["-P", "log"] if call == "write" else []
    options += ["-e", f"inject=/^{call}:delay_enter={delay}:when={nth}"]
    words = ["strace", "-f", "-o", "/dev/null", "-p", str(daemon.pid), *options]
    with subprocess.Popen(words, stderr=subprocess.PIPE) as tracer:
        try:
            assert any(b"attached" in line for line in tracer.stderr)
            yield
        finally:
            tracer.terminate()


def post(request):
    client = connect()
    client.sendall(request + b"\n")
    return client


def check(call, is_chatty):
    set_up(CHATTY if is_chatty else STUBBORN, RESTFUL)
    with serving() as daemon:
        start_play()
        with hanging(daemon, call):
            client = post(b'{"sighting": ["a", {"x": 550, "y": 260}]}')
            wait_for(is_silent, 2, "the play went on")
            assert b"ok" in client.recv(1000)
        wait_for(lambda: "stopped early" in ask("status"))
        assert "resting for" in ask("status")
        assert is_chatty or "player: off" in log_text()


def hold_comes_as_log_hangs():
    set_up(STUBBORN, RESTFUL)
    with serving() as daemon:
        # The third line is written between the play's choice and its start.
        with hanging(daemon, "write", nth=3):
            ask({"sighting": ["a", {"x": 550, "y": 250}]})
            wait_for(lambda: "play 1" in log_text())
            post(b'{"sighting": ["a", {"x": 550, "y": 260}]}')
            time.sleep(2)
            had_started = len(starts()) > 0  # On a busy machine, that sighting may come too late.
            assert b"ok" in post(b'{"movement": "A"}').recv(1000)
        assert had_started or "never started" in ask("status"), "a play started after the hold"


def busy_daemon_plays_on():
    set_up(STUBBORN)
    with serving() as daemon:
        start_play()
        with hanging(daemon, "write", nth="1+", delay="100ms"):
            crowd = [post(b'{"sighting": ["a", {"x": 550, "y": 260}]}') for _ in range(30)]
            assert all(b"ok" in client.recv(1000) for client in crowd)
        hold_has_to_kill()
        assert "watchdog" not in log_text(), "a busy daemon was taken to be stuck"


if __name__ == "__main__":
    if not shutil.which("strace"):
        Path(os.environ["SKIP_FILE"]).write_text("this machine has no strace")
        sys.exit()

    calls = ["rename", "write", "fsync", "accept", "openat"]
    try_each(check, [(call, False) for call in calls] + [("rename", True)])
    hold_comes_as_log_hangs()
    busy_daemon_plays_on()
