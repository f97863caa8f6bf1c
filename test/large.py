#!/usr/bin/env python3
"""Checks traces of a large store, built by the program $PROGRAM, against a sweep through the days."""
import datetime
import os
import random
import re
import subprocess

HEADER = "reference,sender,receiver,departed,arrived\n"
LEG = re.compile(r"  (\S+): (\S+) -> (\S+), left (\S+), arrived (\S+)")


def run(store, *arguments, rows=()):
    text = HEADER + "".join(",".join(row) + "\n" for row in rows)
    command = [os.environ["PROGRAM"], store, *arguments]
    return subprocess.run(command, input=text, stdout=subprocess.PIPE, text=True, check=True).stdout


def date(day):
    return str(datetime.date(2026, 1, 1) + datetime.timedelta(day))


def earliest_contacts(by_departure, source, since):
    """Sweeps each day's departures until they bring no more contacts."""
    reached = {source: ""}
    for day, departures in by_departure:
        rows = [row for row in departures if row[4] >= since]
        changed = True
        while changed:
            changed = False
            for _, sender, receiver, _, arrived in rows:
                if reached.get(sender, "never") <= day and arrived < reached.get(receiver, "never"):
                    reached[receiver], changed = arrived, True
    del reached[source]
    return reached


def checked_trace(live, direction, farm, since):
    """Checks every chain of a trace, and returns each property's contact date."""
    contacts = {}
    for entry in re.split(r"\n(?! )", run("db", direction, farm, "--since", since).strip()):
        heading, *lines = entry.split("\n")
        day, name = heading.split(" ")
        place, target = (farm, name) if direction == "forward" else (name, farm)
        now = ""
        for line in lines:
            leg = LEG.fullmatch(line).groups()
            assert leg in live and leg[1] == place and leg[3] >= now and leg[4] >= since, entry
            place, now = leg[2], leg[4]
        assert (place, now) == (target, day), entry
        contacts[name] = day
    return contacts


def check_district():
    """240,000 movements, a quarter of whose ends are at 20 saleyards, in 20 sealed batches."""
    rng = random.Random(1)
    live, days, sent = set(), {}, []
    run("db", "init")
    for batch in range(20):
        rows = []
        while len(rows) < 12_000:
            sender, receiver = (f"P{rng.randrange(rng.choice([20] + 3 * [10_000]))}" for _ in "ab")
            day = batch * 10 + rng.randrange(30)
            if sender != receiver:
                dates = date(day), date(day + rng.randrange(3))
                rows.append((f"{rng.getrandbits(60):x}", sender, receiver, *dates))
        run("db", "import", "-", rows=rows)
        run("db", "withdraw", *(row[0] for row in rows[:200]))
        live.update(rows[200:])
        sent += rows
    assert run("db", "status").count("segment") == 4

    for row in live:
        days.setdefault(row[3], []).append(row)
    by_departure, since = sorted(days.items()), date(150)
    onward = checked_trace(live, "forward", "P7", since)
    assert len(onward) > 5000 and onward == earliest_contacts(by_departure, "P7", since)
    sources = checked_trace(live, "backward", "P7", since)
    for name in (f"P{n}" for n in range(100, 130)):
        assert sources.get(name) == earliest_contacts(by_departure, name, since).get("P7"), name

    traces = [run("db", direction, "P7") for direction in ("forward", "backward")]
    run("db", "merge")
    assert run("db", "import", "-", rows=sent) == (
        "added 0 movements, and skipped 236,000 repeats and 4,000 withdrawn movements\n")
    assert traces == [run("db", direction, "P7") for direction in ("forward", "backward")]
    assert run("db", "verify") == f"verified {len(live):,} movements\n"
    for order in ("sender", "receiver"):
        listed = run("db", "list", "--by", order).splitlines()[1:]
        assert sorted(listed) == sorted(",".join(row) for row in live)


def check_long_chain():
    """One chain of 100,000 movements, all on the same day."""
    run("chain", "init")
    rows = [(f"W{n}", f"P{n}", f"P{n + 1}", date(0), date(0)) for n in range(100_000)]
    run("chain", "import", "-", rows=rows)
    assert run("chain", "forward", "P0", "--brief").count("\n") == 100_000
    assert run("chain", "backward", "P100000", "--brief").count("\n") == 100_000


check_district()
check_long_chain()
