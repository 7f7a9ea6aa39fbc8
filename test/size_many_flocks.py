#!/usr/bin/env python3
"""Tests the built daemon with 500 speakers, 500 sounds and 1,000 flocks, each of its own species."""
import time
from concurrent.futures import ThreadPoolExecutor
from pathlib import Path

from harness import AIRFIELD, ask, serving, wait_for

SPEAKERS = [{"name": f"speaker{i}", "at": {"x": i * 4, "y": 80}, "reach": 3000} for i in range(500)]


def sight(number):
    reply = ask({"sighting_of": [f"flock{number}", {"x": number * 2, "y": 300}, f"species{number}"]})
    assert reply.splitlines()[0].count(", ") == 499


def times_logged(text):
    return Path("log").read_text().count(text)


def slowest_hold(seconds):
    """Keeps sending holds for that long, so that one comes while a turn is being worked out."""
    slowest, end = 0, time.monotonic() + seconds
    while (began := time.monotonic()) < end:
        ask({"movement": "A"})
        slowest = max(slowest, time.monotonic() - began)
        ask({"clear": "A"})
        time.sleep(0.1)
    return slowest


def check(title, each_turn, **sound):
    sounds = [{"name": f"sound{i}", "seconds": 1, "rest_seconds": 0, **sound} for i in range(500)]
    with serving({**AIRFIELD, "speakers": SPEAKERS, "sounds": sounds}, player="true", log=open("log", "w")):
        with ThreadPoolExecutor(16) as pool:
            list(pool.map(sight, range(1000)))
        before = times_logged(each_turn)
        wait_for(lambda: times_logged(each_turn) >= before + 2)
        took = slowest_hold(4)
        print(f"with {title}, the slowest hold took {took:.3f} s")
        assert took < 1
        assert ask("status").count("  species") == 1000
        assert ask("report").count("too few results") == 1000


check("sounds that suit all", ": finished")
assert times_logged(" for flock0 (species0)\n") >= 2

# In these, a turn has to look at every flock.
others = [f"species{i}" for i in range(1000, 2000)]
check("sounds that only suit the last flock", " for flock999 (species999)", species=[*others, "species999"])
check("sounds that suit none", "no sound suits", species=others)
