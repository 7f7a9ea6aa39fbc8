#!/usr/bin/env python3
"""Renews each of 500 sounds in the built daemon, with 30,000 results on record for 500 speakers."""
import json
import time
from concurrent.futures import ThreadPoolExecutor
from pathlib import Path

from harness import ask, command, large_airfield, serving, set_up

PLAYS = 30_000
NOW = 15 * 86_400_000


def ignored_play(number):
    """Only the last 1,000 are under 14 days old, so it's the long rests that keep the others."""
    return {
        "number": number,
        "speaker": f"speaker{number // 7 % 500}",
        "sound": f"sound{number % 500}",
        "target": {"flock": "a", "species": "gull"},
        "began": NOW if number > PLAYS - 1000 else 0,
        "date": "2027-01-08T09:00:00Z",
        "ending": "finished",
        "effect": "ignored",
    }


def save_worn_out_sounds():
    set_up(field=large_airfield())
    with serving():
        pass
    file = Path("data/state.json")
    saved = json.loads(file.read_text())
    saved["clock"]["steady"] = NOW
    saved["known"]["history"] = {"plays": [ignored_play(i + 1) for i in range(PLAYS)], "count": PLAYS}
    file.write_text(json.dumps(saved))


save_worn_out_sounds()
with serving():
    sounds, speakers = ask("report").split("\n\n")
    assert sounds.count("worn out") == 500 and speakers.count("worn out") == 500

    began = time.monotonic()
    assert command("renew", "sound0").stdout == "sound0 renewed\n"
    print(f"a renewal took {time.monotonic() - began:.3f} s")
    assert ask("report").split("\n\n")[0].count("worn out") == 499

    with ThreadPoolExecutor(16) as pool:
        list(pool.map(lambda i: ask({"renew": f"sound{i}"}), range(500)))
    sounds, speakers_now = ask("report").split("\n\n")
    assert sounds.count("too few results") == 500 and speakers_now == speakers
    assert "worn out" not in ask("status")
