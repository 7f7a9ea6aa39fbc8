#!/usr/bin/env python3
"""Tests that the built daemon falls silent and exits once its socket's full path doesn't lead to it."""
import os
import subprocess
import time
from pathlib import Path

from harness import PATIENT, ask, bang, command, is_on, running, switched_on, wait_for


def replaced_folder():
    os.mkdir("app")
    os.chdir("app")
    with switched_on(PATIENT) as old:
        os.chdir("..")
        os.rename("app", "old")
        renamed = time.monotonic()
        subprocess.run(["cp", "-a", "old", "app"], check=True)
        os.chdir("app")
        with running(bang(), "./relay", open("log", "w"), is_restart=True):
            wait_for(lambda: not Path("../old/on").exists(), renamed + 1 - time.monotonic(), "the play went on")
            assert old.wait(4) == 1 and "play 2" not in Path("../old/log").read_text()
            assert "Holds" in ask("status")


def long_path():
    folder = "/".join(["x" * 100] * 4)
    os.makedirs(folder)
    os.chdir(folder)
    with switched_on(PATIENT):
        time.sleep(0.5)
        assert is_on() and command("movement", "X").returncode == 0 and not is_on()


if __name__ == "__main__":
    replaced_folder()
    long_path()
