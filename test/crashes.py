#!/usr/bin/env python3
"""Tests that the player can switch its speaker off when the built daemon dies."""
from harness import RELAY, is_switched_off, running, start_play, wait_for, write_script

with running(player=write_script("relay", RELAY)) as daemon:
    start_play()
    daemon.kill()
    wait_for(is_switched_off, 1, "the speaker was left on")
