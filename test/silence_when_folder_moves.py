#!/usr/bin/env python3
"""Tests that the built daemon falls silent and exits once its socket's full path doesn't lead to it."""
import itertools
import os
import subprocess
import time
from pathlib import Path

from harness import (
    POLITE, ask, command, is_silent, is_sounding, log_text, running, set_up, start_play, try_each,
    wait_for,
)


def replaced_folder():
    os.mkdir("app")
    os.chdir("app")
    set_up(POLITE)
    with running() as old:
        start_play()
        os.chdir("..")
        os.rename("app", "old")
        renamed = time.monotonic()
        subprocess.run(["cp", "-a", "old", "app"], check=True)
        os.chdir("app")
        with running():
            wait_for(lambda: not Path("../old/on").exists(), renamed + 1 - time.monotonic(), "the play went on")
            assert old.wait(4) == 1 and "play 2" not in Path("../old/log").read_text()
            assert '"stopped"' in Path("../old/data/state.json").read_text() and "Holds" in ask("status")


def long_path():
    folder = "/".join(["x" * 100] * 4)
    os.makedirs(folder)
    os.chdir(folder)
    set_up(POLITE)
    with running():
        start_play()
        time.sleep(0.5)
        assert is_sounding() and command("movement", "X").returncode == 0 and is_silent()


def contents(folder):
    return {path.relative_to(folder): path.stat().st_mtime_ns for path in folder.rglob("*")}


def any_folder_on_the_path(moved, is_replaced, is_absolute, doing):
    """The daemon runs in link/app, where link leads to site."""
    top = Path.cwd()
    os.makedirs("site/app")
    os.symlink("site", "link")
    here = top / "link/app"
    os.chdir(here)
    options = ["--socket", here / "scare.sock", "--state", here / "data"] if is_absolute else []
    set_up(POLITE)
    with running(*options, PWD=str(here)) as old:
        if doing == "playing":
            start_play()

        # This process's own working folder goes along with the daemon's.
        subprocess.run(["cp", "-aH", top / moved, top / "copy"], check=True)
        before = contents(top / "copy")
        os.rename(top / moved, top / f"{moved}.old")
        if is_replaced:
            os.rename(top / "copy", top / moved)
        if doing == "told to stop":
            old.terminate()

        wait_for(is_silent, 1, "the play went on")
        assert old.wait(4) == 1 or doing == "told to stop"
        assert doing == "told to stop" or "no longer leads to this daemon" in log_text()
        assert not is_replaced or contents(top / moved) == before, "the new folder was changed"


if __name__ == "__main__":
    try_each(replaced_folder, [()])
    try_each(long_path, [()])
    moves = itertools.product(["site/app", "site", "link"], [True, False], [True, False])
    cases = itertools.product(moves, ["playing", "idle", "told to stop"])
    try_each(any_folder_on_the_path, [(*move, doing) for move, doing in cases])
