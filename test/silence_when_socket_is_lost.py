#!/usr/bin/env python3
"""Tests that the built daemon falls silent and exits once its socket's path doesn't lead to it."""
import contextlib
import itertools
import os
from pathlib import Path

from harness import (
    STUBBORN, airfield, full_pipe, is_answering, is_silent, launched, log_text, running, set_up,
    start_play, starts, try_each, wait_for,
)

IDLE = airfield(gap={"min_seconds": 60, "max_seconds": 61})


def take_socket(loss, stack):
    if loss == "renamed":
        return os.rename("scare.sock", "other.sock")
    os.remove("scare.sock")
    if loss == "a file":
        Path("scare.sock").write_text("mine")
    elif loss == "a loop":
        os.symlink("scare.sock", "scare.sock")
    elif loss == "a daemon":
        stack.enter_context(launched("--state", "other"))


def check(loss, is_playing, is_log_read):
    set_up(STUBBORN, airfield() if is_playing else IDLE)
    with running(log=None if is_log_read else full_pipe()) as daemon, contextlib.ExitStack() as stack:
        if is_playing:
            start_play()
        take_socket(loss, stack)
        wait_for(is_silent, 1.5, "the play went on")
        assert daemon.wait(4) == 1 and len(starts()) == is_playing
        assert ('"stopped"' in Path("data/state.json").read_text()) == is_playing
        assert not is_log_read or "no longer leads to this daemon" in log_text()

        assert os.path.lexists("scare.sock") == loss.startswith("a ")
        if loss == "a file":
            assert Path("scare.sock").read_text() == "mine"
        elif loss == "a daemon":
            wait_for(is_answering)


if __name__ == "__main__":
    losses = ["removed", "renamed", "a file", "a loop", "a daemon"]
    try_each(check, list(itertools.product(losses, [True, False], [True, False])))
