#!/usr/bin/env python3
"""Tests that a player that prints, as aplay does, is heard whatever has become of the log."""
from harness import PLAIN, hold_stops_play, log_ends, serving, set_up, start_play

# It fills each stream before it plays, and then never stops printing.
CHATTY = f"""set -e
seq 50000
seq 50000 >&2
yes &
{PLAIN}"""

for kind in ["pipe", "socket", "terminal"]:
    for state in ["unread", "closed"]:
        reader, writer = log_ends(kind)
        set_up(CHATTY)
        with serving(log=writer), open(reader) as log:
            if state == "closed":
                log.close()
            start_play()
            hold_stops_play(f"a player that prints, and the {kind} {state}")
