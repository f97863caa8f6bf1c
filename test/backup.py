#!/usr/bin/env python3
"""Runs README.md's commands for a backup and a restore, just as it prints them, with $PROGRAM."""
import itertools
import os
import random
import re
import shutil
import subprocess
import tempfile
from pathlib import Path

README = (Path(__file__).resolve().parent.parent / "README.md").read_text(encoding="utf-8")
SECTION = README.split("\n## Backing up and restoring\n")[1].split("\n## ")[0]
BACKUP, RESTORE = re.findall(r"```sh\n(.*?)```", SECTION, re.DOTALL)

TOP = Path.cwd()
(TOP / "commands").mkdir()
(TOP / "commands/movegraph").symlink_to(os.environ["PROGRAM"])
os.environ["PATH"] = f"{TOP}/commands:{os.environ['PATH']}"

LAYOUTS = [
    "movegraph db init",
    "movegraph real init && ln -s real db",
    'movegraph "far away/real" init && ln -s "$PWD/far away/real" near && ln -s near db',
    # Links that were copied in place of the store.
    'movegraph real init && for name in db backup real/db; do ln -s "$PWD/real" $name; done',
]

# Stands in for each tool, and runs $FAULT in place of the call whose number is $FAULTY_CALL.
FAULTY_TOOL = """#!/bin/sh
echo >> calls
if [ "$(wc -l < calls)" = "$FAULTY_CALL" ]; then touch faulted; eval "$FAULT"; fi
exec "{tool}" "$@"
"""
FAIL, KILL = "exit 1", "kill -9 0"
(TOP / "faulty").mkdir()
for tool in ("cp", "flock", "movegraph", "mv", "realpath", "rm", "sync"):
    (TOP / "faulty" / tool).write_text(FAULTY_TOOL.format(tool=shutil.which(tool)))
    (TOP / "faulty" / tool).chmod(0o755)


def attempt(commands, **variables):
    """Runs the commands in a process group of their own, so that KILL ends just them."""
    return subprocess.run(["sh", "-c", commands], env=os.environ | variables,
                          capture_output=True, text=True, start_new_session=True)


def attempt_with_fault(commands, fault, call):
    """Returns None if the commands don't make that many calls."""
    path = f"{TOP}/faulty:{os.environ['PATH']}"
    outcome = attempt(commands, PATH=path, FAULT=fault, FAULTY_CALL=str(call))
    return outcome if os.path.exists("faulted") else None


def says_it_failed(outcome):
    return outcome.returncode != 0 and "FAILED" in outcome.stderr


def run(commands):
    outcome = attempt(commands)
    assert outcome.returncode == 0, outcome
    return outcome.stdout


def start(layout):
    """Moves to a new folder, where `layout` makes the store db, and adds W1 to that."""
    os.chdir(tempfile.mkdtemp(dir=TOP))
    run(f"{layout} && movegraph db add W1 Ash Birch 2027-01-04")


def references(store):
    return [row.split(",")[0] for row in run(f"movegraph {store} list").splitlines()[1:]]


def contents(folder):
    """Maps each name in the folder to its bytes, if it's a file."""
    return {path.name: path.is_file() and path.read_bytes() for path in Path(folder).iterdir()}


def are_independent(*folders):
    files = [path for folder in folders for path in Path(folder).iterdir() if path.is_file()]
    return len({path.stat().st_ino for path in files}) == len(files)


def change_store(rng):
    for _ in range(rng.randrange(3)):
        n = rng.getrandbits(32)
        run(f"movegraph db add W{n} Ash P{n} 2027-01-04")
        run("movegraph db " + rng.choice(["seal", "merge", f"withdraw W{n}", f"rename P{n} Elm"]))


def check_second_backup():
    start("movegraph db init")
    run(BACKUP)
    run("movegraph db add W2 Birch Cedar 2027-01-05 && movegraph db withdraw W1")
    run(BACKUP)
    run(RESTORE)
    assert references("db") == ["W2"], references("db")


def check_backup_through_link():
    start("movegraph real init && ln -s real db")
    run(BACKUP)
    shutil.rmtree("real")
    assert references("backup") == ["W1"]


def check_histories():
    """Each backup has the store's bytes as they then were, in files of its own."""
    for seed, layout in enumerate(LAYOUTS):
        start(layout)
        rng = random.Random(seed)
        for _ in range(5):
            backed_up = contents("db")
            run(BACKUP)
            assert contents("db") == backed_up and are_independent("db", "backup"), layout
            change_store(rng)
            assert contents("backup") == backed_up, layout


def start_with_backup(layout):
    """Returns what's in the backup, and in the store, which has changed since."""
    start(layout)
    run(BACKUP)
    run("movegraph db seal && movegraph db add W2 Birch Cedar 2027-01-05")
    return contents("backup"), contents("db")


def check_backup_of_damaged_store():
    for damage in ("rm db/manifest", "truncate -s 9 db/*.by-sender", "rm -r db"):
        backed_up, _ = start_with_backup(LAYOUTS[0])
        run(damage)
        for _ in range(2):
            assert says_it_failed(attempt(BACKUP)) and contents("backup") == backed_up, damage


def check_backup_onto_store():
    start("movegraph backup init && ln -s backup db")
    assert says_it_failed(attempt(BACKUP)) and references("db") == ["W1"]


def check_interrupted_backups():
    """Whichever call fails or is killed, there's a whole backup, and the next one works."""
    for fault in (FAIL, KILL):
        for call in itertools.count(1):
            backed_up, current = start_with_backup(LAYOUTS[0])
            outcome = attempt_with_fault(BACKUP, fault, call)
            if outcome is None:
                break
            assert fault == KILL or says_it_failed(outcome), outcome
            kept = "backup.outgoing" if fault == KILL and not os.path.exists("backup") else "backup"
            run("mv db/manifest .")  # Nor may a second failure lose it.
            assert says_it_failed(attempt(BACKUP))
            assert contents(kept) in (backed_up, current), (fault, call)
            run("mv manifest db")
            run(BACKUP)
            assert contents("backup") == contents("db") == current, (fault, call)
        assert call > 1


def check_backups_during_changes():
    start(LAYOUTS[0])
    change = "movegraph db add V$n Ash Birch 2027-01-04; movegraph db seal; movegraph db merge"
    loops = [f"for n in $(seq 10); do\n{body}\ndone" for body in (change, BACKUP, BACKUP)]
    racers = [subprocess.Popen(["sh", "-ec", loop], stdout=subprocess.DEVNULL) for loop in loops]
    assert [racer.wait() for racer in racers] == [0, 0, 0]
    run("movegraph backup verify")


def check_third_restore():
    start("movegraph db init")
    for commands in (BACKUP, RESTORE, RESTORE):
        run(commands)
    run("movegraph db withdraw W1 && movegraph db add W2 Ash Elm 2027-01-05")
    run(RESTORE)
    assert references("db") == ["W1"], references("db")


def check_repeated_restores():
    """Each gives back the latest backup where the store was, and keeps every replaced store."""
    for seed, layout in enumerate(LAYOUTS):
        backed_up, _ = start_with_backup(layout)
        rng, store, replaced = random.Random(seed), os.path.realpath("db"), {}
        for number in range(1, 7):
            replaced[f"{store}.replaced.{number}"] = contents("db")
            run(RESTORE)
            assert contents("db") == contents(store) == contents("backup") == backed_up, layout
            assert {folder: contents(folder) for folder in replaced} == replaced, layout
            assert are_independent("db", "backup", *replaced), layout
            change_store(rng)
            if rng.randrange(2):
                backed_up = contents("db")
                run(BACKUP)
                change_store(rng)


def check_restore_of_lost_store():
    for layout in LAYOUTS:
        for loss in ("rm db/manifest", 'rm -r "$(realpath db)"'):
            backed_up, _ = start_with_backup(layout)
            run(loss)
            run(RESTORE)
            assert contents("db") == backed_up, (layout, loss)


def check_restore_of_bad_backup():
    for damage in ("truncate -s 9 backup/*.log", "rm -r backup", "rm -r backup && ln -s db backup"):
        _, current = start_with_backup(LAYOUTS[0])
        run(damage)
        assert says_it_failed(attempt(RESTORE)) and contents("db") == current, damage


def check_interrupted_restores():
    """Whichever call fails or is killed, nothing is lost, and the next restore works."""
    for fault in (FAIL, KILL):
        for call in itertools.count(1):
            backed_up, current = start_with_backup(LAYOUTS[0])
            outcome = attempt_with_fault(RESTORE, fault, call)
            if outcome is None:
                break
            if fault == FAIL:
                assert says_it_failed(outcome) and contents("db") in (current, backed_up), outcome
            run(RESTORE)
            assert contents("db") == contents("backup") == backed_up, (fault, call)
            assert contents("db.replaced.1") == current, (fault, call)
        assert call > 1


check_second_backup()
check_backup_through_link()
check_histories()
check_backup_of_damaged_store()
check_backup_onto_store()
check_interrupted_backups()
check_backups_during_changes()
check_third_restore()
check_repeated_restores()
check_restore_of_lost_store()
check_restore_of_bad_backup()
check_interrupted_restores()
