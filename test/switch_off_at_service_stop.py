#!/usr/bin/env python3
"""Tests that signaling the built program's processes, as a service manager does, switches the speaker off."""
import itertools
import os
import signal
import time

from harness import (
    PROCESSES, command, is_silent, pids_of, running, set_up, start_play, try_each, wait_for,
    write_script,
)

# It begins its switch-off at the first signal, and a second would end it at once.
TOUCHY = """import os, signal, time
stops = {signal.SIGTERM, signal.SIGINT, signal.SIGHUP}
for number in stops:
    signal.signal(number, signal.SIG_DFL)
signal.pthread_sigmask(signal.SIG_BLOCK, stops)
open("on", "w").close()
signal.sigtimedwait(stops, 20)
signal.pthread_sigmask(signal.SIG_UNBLOCK, stops)
time.sleep(SECONDS)
os.remove("on")
"""


def check(order, number=signal.SIGTERM, interval=0, seconds=0.1, is_held=False):
    write_script("touchy", TOUCHY.replace("SECONDS", str(seconds)), "/usr/bin/env python3")
    set_up("exec ./touchy\n")
    with running() as daemon:
        start_play()
        for pid in pids_of(daemon, *order):
            os.kill(pid, number)
            time.sleep(interval)
        if is_held:
            assert command("movement", "X").returncode == 0 and is_silent(), "a false ok"
        wait_for(is_silent, 1, "the speaker was left on")
        assert "daemon" not in order or daemon.wait(1) == 0


if __name__ == "__main__":
    try_each(check, [(order,) for order in [PROCESSES, PROCESSES[::-1], ["daemon"], ["watchdog"]]])

    # Whoever else is signaled, and whenever, a player that's signaled has its whole 0.3 s.
    orders = [order for n in [2, 3] for order in itertools.permutations(["daemon", "watchdog", "player"], n)]
    cases = itertools.product(
        [order for order in orders if "player" in order],
        [signal.SIGTERM, signal.SIGINT, signal.SIGHUP],
    )
    try_each(check, [(order, number, 0.02, 0.3) for order, number in cases])
    check(["player", "watchdog"], interval=0.02, seconds=0.3, is_held=True)
