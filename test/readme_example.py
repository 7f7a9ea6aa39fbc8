#!/usr/bin/env python3
"""Tests that the example in README.md runs as shown with the built program, and prints what it says."""
import os
import subprocess
from pathlib import Path

from harness import PROGRAM

PROJECT = Path(__file__).resolve().parent.parent


def block(kind):
    return (PROJECT / "README.md").read_text().split(f"```{kind}\n")[1].split("```")[0]


os.symlink(PROJECT / "example", "example")
os.mkdir("tmp")
os.symlink(PROGRAM, "tmp/main")
run = subprocess.run(
    ["sh", "-c", block("sh") + "wait $!"],
    capture_output=True,
    text=True,
    timeout=60,
    env={**os.environ, "TMPDIR": os.getcwd()},
)
assert (run.returncode, run.stdout, run.stderr) == (0, block("text"), ""), run
