#!/usr/bin/env python3
"""Runs README.md's commands for a backup and a restore, just as it prints them, with $PROGRAM."""
import os
import re
import shutil
import subprocess
import tempfile
from pathlib import Path

README = (Path(__file__).resolve().parent.parent / "README.md").read_text(encoding="utf-8")
SECTION = README.split("\n## Backing up and restoring\n")[1].split("\n## ")[0]
BACKUP, RESTORE = re.findall(r"```sh\n(.*?)```", SECTION, re.DOTALL)

TOP = Path.cwd()
(TOP / "commands").mkdir()
(TOP / "commands/movegraph").symlink_to(os.environ["PROGRAM"])
os.environ["PATH"] = f"{TOP}/commands:{os.environ['PATH']}"


def attempt(commands):
    return subprocess.run(["sh", "-c", commands], capture_output=True, text=True)


def run(commands):
    outcome = attempt(commands)
    assert outcome.returncode == 0, outcome
    return outcome.stdout


def start(layout):
    """Moves to a new folder, where `layout` makes the store db, and adds W1 to that."""
    os.chdir(tempfile.mkdtemp(dir=TOP))
    run(f"{layout} && movegraph db add W1 Ash Birch 2027-01-04")


def references(store):
    return [row.split(",")[0] for row in run(f"movegraph {store} list").splitlines()[1:]]


def check_second_backup():
    start("movegraph db init")
    run(BACKUP)
    run("movegraph db add W2 Birch Cedar 2027-01-05 && movegraph db withdraw W1")
    run(BACKUP)
    run(RESTORE)
    assert references("db") == ["W2"], references("db")


def check_backup_through_link():
    start("movegraph real init && ln -s real db")
    run(BACKUP)
    shutil.rmtree("real")
    assert references("backup") == ["W1"]


check_second_backup()
check_backup_through_link()
