#!/usr/bin/env python3
"""Tests that the built daemon says so when it has to kill a play's process."""
import itertools
import signal
import time
from pathlib import Path

from harness import (
    POLITE, airfield, ask, command, is_silent, is_sounding, log_text, running, send_signal, set_up,
    start_play, try_each, wait_for,
)

WARNING = "speaker n may still be on"


def count_warnings():
    return log_text().count(WARNING)


def slow_switch_off(is_crashed):
    set_up(POLITE, switch_off=5)
    with running() as daemon:
        start_play()
        began = time.monotonic()
        hold = command("movement", "X")
        assert hold.returncode == 1 and WARNING in hold.stderr, "a false ok"
        assert time.monotonic() - began < 1 and "aircraft X" in ask("status")
        if is_crashed:
            daemon.kill()
            daemon.wait()
            with running():
                carry_on()
        else:
            carry_on()


def carry_on():
    assert "aircraft X" in ask("status") and command("movement", "X").returncode == 0
    Path("on").unlink()
    ask({"clear": "X"})
    wait_for(is_sounding)
    assert count_warnings() == 1


def quick_switch_off():
    set_up(POLITE)
    with running():
        start_play()
        assert command("movement", "X").returncode == 0 and is_silent() and count_warnings() == 0


# Ways for a process of the play to outlast SIGTERM, other than its first.
LINGERERS = {
    "in answer": "trap './off & exit' TERM",
    "stubborn": "(trap '' TERM; exec sleep 20) &",
    "detached": "(trap '' TERM; exec setsid -f sleep 20 < /dev/null > /dev/null 2>&1 20<&-)",
}


def any_kill_is_told(lingerer, cause):
    job = f"({LINGERERS[lingerer]}\nsleep 20 & : > on; wait) &"
    set_up(f"{job}\n", airfield(rest=600), switch_off=5)
    with running() as daemon:
        start_play()
        if cause == "hold":
            assert command("movement", "X").returncode == 1, "a false ok"
        elif cause == "daemon stuck":
            daemon.send_signal(signal.SIGSTOP)
            time.sleep(2.5)
            daemon.send_signal(signal.SIGCONT)
        elif cause == "watchdog signaled":
            send_signal(daemon, "watchdog", signal.SIGTERM)
        else:
            send_signal(daemon, cause.split()[0], signal.SIGKILL)
        wait_for(lambda: "playing" not in ask("status"), 5)
        assert command("movement", "X").returncode == 0 and count_warnings() == 1, "no warning, or several"


if __name__ == "__main__":
    try_each(slow_switch_off, [(False,), (True,)])
    quick_switch_off()
    causes = ["hold", "daemon stuck", "watchdog signaled", "watchdog killed", "helper killed"]
    try_each(any_kill_is_told, list(itertools.product(LINGERERS, causes)))
