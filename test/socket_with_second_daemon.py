#!/usr/bin/env python3
"""Tests that the built daemon isn't disturbed by another, on its own socket or on one that PWD names."""
import os
import time
from pathlib import Path

from harness import airfield, ask, command, launched, running, serving, set_up


def same_socket():
    set_up(field=airfield(seconds=1, rest=600))
    with serving() as first:
        assert command("movement", "A").returncode == 0
        with launched("--state", "other", log=open("other.log", "w")) as second:
            assert second.wait(10) == 1 and "already in use" in Path("other.log").read_text()
        time.sleep(3)
        assert first.poll() is None and "aircraft A" in ask("status")


def socket_in_the_folder_that_pwd_names():
    here, elsewhere = Path("here").absolute(), Path("elsewhere").absolute()
    for folder in [here, elsewhere]:
        folder.mkdir()
        os.chdir(folder)
        set_up(field=airfield(seconds=1, rest=600))

    with running(PWD=str(elsewhere)) as other:
        os.chdir(here)
        with serving(PWD=str(elsewhere)):
            os.remove(elsewhere / "scare.sock")
            assert other.wait(10) == 1
            time.sleep(3)
            assert command("movement", "X").returncode == 0


same_socket()
socket_in_the_folder_that_pwd_names()
