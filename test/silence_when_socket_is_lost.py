#!/usr/bin/env python3
"""Tests that the built daemon falls silent and exits once its socket's path doesn't lead to it."""
import contextlib
import itertools
import os
import subprocess
from pathlib import Path

from harness import (
    AIRFIELD, PROGRAM, RELAY, command, count_starts, full_pipe, is_switched_off, running, start_play,
    try_each, wait_for, write_script,
)

IDLE = {**AIRFIELD, "gap": {"min_seconds": 60, "max_seconds": 61}}


def take_socket(loss, stack):
    if loss == "renamed":
        return os.rename("scare.sock", "other.sock")
    os.remove("scare.sock")
    if loss == "a file":
        Path("scare.sock").write_text("mine")
    elif loss == "a loop":
        os.symlink("scare.sock", "scare.sock")
    elif loss == "a daemon":
        words = "serve --airfield airfield.json --player ./relay --state other".split()
        stack.callback(subprocess.Popen([PROGRAM, *words]).kill)


def check(loss, is_playing, is_log_read):
    airfield = AIRFIELD if is_playing else IDLE
    log = open("log", "w") if is_log_read else full_pipe()
    with running(airfield, write_script("relay", RELAY), log) as daemon, contextlib.ExitStack() as stack:
        if is_playing:
            start_play()
        take_socket(loss, stack)
        wait_for(is_switched_off, 1.5, "the play went on")
        assert daemon.wait(4) == 1 and count_starts() == is_playing
        assert ('"stopped"' in Path("data/state.json").read_text()) == is_playing
        assert not is_log_read or "no longer leads to this daemon" in Path("log").read_text()

        assert os.path.lexists("scare.sock") == loss.startswith("a ")
        if loss == "a file":
            assert Path("scare.sock").read_text() == "mine"
        elif loss == "a daemon":
            wait_for(lambda: command("status").returncode == 0)


if __name__ == "__main__":
    losses = ["removed", "renamed", "a file", "a loop", "a daemon"]
    try_each(check, list(itertools.product(losses, [True, False], [True, False])))
