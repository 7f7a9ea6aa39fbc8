#!/usr/bin/env python3
"""Tests that the built daemon reads a named zone from the machine's files, as Python does."""
import os
import sys
from datetime import datetime, timedelta
from pathlib import Path
from zoneinfo import ZoneInfo

from harness import airfield, ask, serving, set_up

# All are hours away from UTC. On most days just one of the first two is on summer time.
ZONES = ["America/New_York", "Pacific/Auckland", "Asia/Kathmandu"]

if not all(Path("/usr/share/zoneinfo", zone).exists() for zone in ZONES):
    Path(os.environ["SKIP_FILE"]).write_text("this machine has no time zone files")
    sys.exit()


def period_around_now(zone):
    now, margin = datetime.now(ZoneInfo(zone)), timedelta(minutes=10)
    return {"from": f"{now - margin:%H:%M}", "to": f"{now + margin:%H:%M}"}


for zone in ZONES:
    local = period_around_now(zone)
    set_up(field=airfield(quiet=[period_around_now("UTC"), local]))
    with serving(TZ=zone):
        status = ask("status")
        assert status.count("daily quiet") == 1 and f"until {local['to']}" in status, (zone, status)
