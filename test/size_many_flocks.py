#!/usr/bin/env python3
"""Tests the built daemon with 500 speakers, 500 sounds and 1,000 flocks."""
import time
from concurrent.futures import ThreadPoolExecutor

from harness import ask, large_airfield, log_text, serving, set_up, wait_for


def flocks_without_species():
    def sight(number):
        ask({"sighting": [f"flock{number}", {"x": number * 2, "y": 300}]})

    set_up(field=large_airfield(reach=500, rest=60))
    with serving(program="true"):
        with ThreadPoolExecutor(16) as pool:
            list(pool.map(sight, range(1000)))
        assert ask("status").count("  seen ") == 1000
        wait_for(lambda: times_logged(": finished"))
        began = time.monotonic()
        ask({"movement": "BA2"})
        print(f"a hold took {time.monotonic() - began:.3f} s")
        assert ask("report").count("too few results") == 1000


def sight_with_species(number):
    reply = ask({"sighting_of": [f"flock{number}", {"x": number * 2, "y": 300}, f"species{number}"]})
    assert reply.splitlines()[0].count(", ") == 499


def times_logged(text):
    return log_text().count(text)


def slowest_hold(seconds):
    """Keeps sending holds for that long, so that one comes while a turn is being worked out."""
    slowest, end = 0, time.monotonic() + seconds
    while (began := time.monotonic()) < end:
        ask({"movement": "A"})
        slowest = max(slowest, time.monotonic() - began)
        ask({"clear": "A"})
        time.sleep(0.1)
    return slowest


def a_species_each(title, each_turn, **sound):
    set_up(field=large_airfield(**sound))
    with serving(program="true"):
        with ThreadPoolExecutor(16) as pool:
            list(pool.map(sight_with_species, range(1000)))
        before = times_logged(each_turn)
        wait_for(lambda: times_logged(each_turn) >= before + 2)
        took = slowest_hold(4)
        print(f"with {title}, the slowest hold took {took:.3f} s")
        assert took < 1
        assert ask("status").count("  species") == 1000
        assert ask("report").count("too few results") == 1000


flocks_without_species()
a_species_each("sounds that suit all", ": finished")
assert times_logged(" for flock0 (species0)\n") >= 2

# In these, a turn has to look at every flock.
others = [f"species{i}" for i in range(1000, 2000)]
last = [*others, "species999"]
a_species_each("sounds that only suit the last flock", " for flock999 (species999)", species=last)
a_species_each("sounds that suit none", "no sound suits", species=others)
