#!/usr/bin/env python3
"""Runs README.md's examples with $PROGRAM, and checks that each prints just what's shown."""
import os
import re
import subprocess
from pathlib import Path

README = (Path(__file__).resolve().parent.parent / "README.md").read_text(encoding="utf-8")
EXAMPLES = README.split("\n## Backing up and restoring\n")[0]  # backup.py runs that section.


def run(commands):
    outcome = subprocess.run(["sh", "-ec", commands], capture_output=True, text=True)
    assert (outcome.returncode, outcome.stderr) == (0, ""), outcome
    return outcome.stdout


def check_session(session):
    """Runs each line that begins with $. An example's `cat` shows a file that it needs."""
    for entry in re.split(r"^\$ ", session, flags=re.MULTILINE)[1:]:
        command, shown = entry.split("\n", 1)
        if command.startswith("cat "):
            Path(command.removeprefix("cat ")).write_text(shown)
        printed = run(command)
        assert printed == shown, (command, printed)


def main():
    (_, build), *blocks = re.findall(r"```(sh|console)\n(.*?)```", EXAMPLES, re.DOTALL)

    # $PROGRAM stands in for the one that the first block builds.
    assert build.startswith("stet build") and blocks
    Path("commands").mkdir()
    Path("commands/movegraph").symlink_to(os.environ["PROGRAM"])
    os.environ["PATH"] = f"{Path.cwd()}/commands:{os.environ['PATH']}"

    for kind, block in blocks:
        if kind == "sh":
            run(block)
        else:
            check_session(block)


main()
