#!/usr/bin/env python3
"""Tests that a stalled log doesn't keep a hold from stopping the built daemon's play."""
import os
import select
import signal
from concurrent.futures import ThreadPoolExecutor
from pathlib import Path

from harness import (
    PLAIN, ask, full_pipe, hold_stops_play, is_silent, is_sounding, log_ends, serving, set_up,
    start_play, wait_for,
)


def unread_log(kind):
    reader, writer = log_ends(kind)
    set_up(f'echo "$SOUND_CARD" > card\n{PLAIN}')
    with serving(log=writer, SOUND_CARD="hw:1"):
        start_play()
        assert Path("card").read_text() == "hw:1\n", "the player lacks the daemon's variables"

        # This is more than the system's buffer and the daemon's own can hold together.
        with ThreadPoolExecutor(16) as pool:
            list(pool.map(ask, [{"sighting": ["x" * 1000, {"x": 500, "y": 300}]}] * 1500))

        # A slow disk may have ended the first play by now. If so, the next has to start.
        start_play()
        hold_stops_play(f"the log on an unread {kind}")

        # The log carries on once it's read, and says that it has a gap.
        log = bytearray()

        def has_caught_up():
            ask({"movement": "B"})
            while select.select([reader], [], [], 0.1)[0]:
                log.extend(os.read(reader, 1 << 16))
            return b"told movement B" in log

        wait_for(has_caught_up)
        assert b"lines weren't written" in log


def closed_log():
    reader, writer = os.pipe()
    set_up()
    with serving(log=writer):
        os.close(reader)
        start_play()
        hold_stops_play("the log's reader gone")


def log_that_is_always_full(stop):
    set_up()
    with serving(log=full_pipe(), stop=stop):
        start_play()
        hold_stops_play("the log full from the start")
        ask({"clear": "A"})
        wait_for(is_sounding)
    assert is_silent(), "the player outlived the daemon"


for kind in ["pipe", "socket", "terminal"]:
    unread_log(kind)
closed_log()
for stop in [signal.SIGTERM, signal.SIGINT, signal.SIGHUP]:
    log_that_is_always_full(stop)
