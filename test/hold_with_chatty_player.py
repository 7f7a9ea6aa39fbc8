#!/usr/bin/env python3
"""Tests that a player that prints, as aplay does, is heard whatever has become of the log."""
from pathlib import Path

from harness import hold_stops_play, log_ends, serving, start_play

# It fills each stream before it plays, and then never stops printing.
Path("chatty").write_text("""#!/bin/sh -e
seq 50000
seq 50000 >&2
yes &
exec ./player "$@"
""")
Path("chatty").chmod(0o755)

for kind in ["pipe", "socket", "terminal"]:
    for state in ["unread", "closed"]:
        reader, writer = log_ends(kind)
        with serving(player="./chatty", log=writer), open(reader) as log:
            if state == "closed":
                log.close()
            start_play()
            hold_stops_play(f"a player that prints, and the {kind} {state}")
