#!/usr/bin/env python3
"""Checks the program $PROGRAM's traces, outbreaks and renames on large stores."""
import collections
import contextlib
import datetime
import functools
import operator
import os
import random
import re
import subprocess

HEADER = "reference,sender,receiver,departed,arrived\n"
Movement = collections.namedtuple("Movement", "reference sender receiver departed arrived")
Exposure = collections.namedtuple("Exposure", "date property case steps fewest_steps reference")
LEG = re.compile(r"  (\S+): (\S+) -> (\S+), left (\S+), arrived (\S+)")


def run(store, *arguments, rows=()):
    text = HEADER + "".join(",".join(row) + "\n" for row in rows)
    command = [os.environ["PROGRAM"], store, *arguments]
    return subprocess.run(command, input=text, stdout=subprocess.PIPE, text=True, check=True).stdout


def date(day):
    return str(datetime.date(2026, 1, 1) + datetime.timedelta(day))


def earliest_contacts(by_departure, source, since):
    """Sweeps each day's departures until they bring no more contacts."""
    reached = {source: ""}
    for day, departures in by_departure:
        rows = [row for row in departures if row.arrived >= since]
        changed = True
        while changed:
            changed = False
            for _, sender, receiver, _, arrived in rows:
                if reached.get(sender, "never") <= day and arrived < reached.get(receiver, "never"):
                    reached[receiver], changed = arrived, True
    del reached[source]
    return reached


def checked_trace(live, direction, farm, since):
    """Checks every chain of a trace, and returns each property's contact date."""
    contacts = {}
    for entry in re.split(r"\n(?! )", run("db", direction, farm, "--since", since).strip()):
        heading, *lines = entry.split("\n")
        day, name = heading.split(" ")
        place, target = (farm, name) if direction == "forward" else (name, farm)
        now = ""
        for line in lines:
            leg = Movement(*LEG.fullmatch(line).groups())
            assert leg in live and leg.sender == place, entry
            assert leg.departed >= now and leg.arrived >= since, entry
            place, now = leg.receiver, leg.arrived
        assert (place, now) == (target, day), entry
        contacts[name] = day
    return contacts


def outbreak(store, direction, cases, markets, *options):
    """Returns the rows of an outbreak's CSV."""
    tables = {"cases.csv": [("property", "since", "until"), *cases],
              "markets.csv": [("property", "days"), *markets.items()]}
    for path, rows in tables.items():
        with open(path, "w") as file:
            file.writelines(",".join(map(str, row)) + "\n" for row in rows)
    files = "cases.csv", "--markets", "markets.csv"
    text = run(store, "outbreak", direction, *files, "--csv", *options)
    return [Exposure(*line.split(",")) for line in text.splitlines()[1:]]


def plain_outbreak(rows, direction, cases, markets, max_steps):
    """Searches breadth first from each case's movements in turn. It leaves out references."""
    sender, receiver = operator.attrgetter("sender"), operator.attrgetter("receiver")
    near, far = (sender, receiver) if direction == "forward" else (receiver, sender)
    number = {date(day): day for day in range(300)}
    at, routes = collections.defaultdict(list), collections.defaultdict(set)
    for position, row in enumerate(rows):
        at[near(row)].append(position)

    def connects(row, other):
        earlier, later = (row, other) if direction == "forward" else (other, row)
        return 0 <= number[later.departed] - number[earlier.arrived] <= markets.get(far(row), 300)

    @functools.cache
    def onward(end):
        return [other for other in at[far(rows[end])] if connects(rows[end], rows[other])]

    for case, since, until in cases:
        for start in at[case]:
            day_at_case = rows[start].departed if direction == "forward" else rows[start].arrived
            if not since <= day_at_case <= until:
                continue
            reached, seen, steps = {start}, {start}, 1
            while reached and steps <= max_steps:
                for end in reached:
                    last = rows[end if direction == "forward" else start]
                    if far(rows[end]) != case:
                        routes[far(rows[end])].add((last.arrived, steps, case))
                reached = set().union(*map(onward, reached)) - seen
                seen |= reached
                steps += 1

    answer = []
    for name, found in routes.items():
        day, steps, case = min(found)
        fewest_steps = min(length for _, length, _ in found)
        answer.append(Exposure(day, name, case, str(steps), str(fewest_steps), reference=""))
    return sorted(answer)


def build_district():
    """240,000 movements, a quarter of whose ends are at 20 saleyards, in 20 sealed batches.

    Returns every row that was imported, and the set of those that weren't then withdrawn.
    """
    rng = random.Random(1)
    sent, live = [], set()
    run("db", "init")
    for batch in range(20):
        rows = []
        while len(rows) < 12_000:
            sender, receiver = (f"P{rng.randrange(rng.choice([20] + 3 * [10_000]))}" for _ in "ab")
            day = batch * 10 + rng.randrange(30)
            if sender != receiver:
                dates = date(day), date(day + rng.randrange(3))
                rows.append(Movement(f"{rng.getrandbits(60):x}", sender, receiver, *dates))
        run("db", "import", "-", rows=rows)
        run("db", "withdraw", *(row.reference for row in rows[:200]))
        live.update(rows[200:])
        sent += rows
    assert run("db", "status").count("segment") == 4
    return sent, live


def check_district_traces(live):
    """Traces from a saleyard over the last few weeks, in both directions."""
    days = {}
    for row in live:
        days.setdefault(row.departed, []).append(row)
    by_departure, since = sorted(days.items()), date(150)
    onward = checked_trace(live, "forward", "P7", since)
    assert len(onward) > 5000 and onward == earliest_contacts(by_departure, "P7", since)
    sources = checked_trace(live, "backward", "P7", since)
    for name in (f"P{n}" for n in range(100, 130)):
        assert sources.get(name) == earliest_contacts(by_departure, name, since).get("P7"), name


def check_district_outbreaks(live):
    """A hundred cases over four weeks, one of which is a saleyard."""
    since, until = date(150), date(177)
    rows = [row for row in live if since <= row.arrived <= until]
    cases = [(f"P{n}", date(148 + n % 15), date(163 + n % 17)) for n in [7, *range(100, 199)]]
    markets = {f"P{n}": n % 4 for n in range(18)}
    for direction in ("forward", "backward"):
        for steps in (3, 1000):
            options = "--since", since, "--until", until, "--steps", str(steps)
            listed = outbreak("db", direction, cases, markets, *options)
            found = [row._replace(reference="") for row in listed]
            assert len(found) > 1000
            assert found == plain_outbreak(rows, direction, cases, markets, steps)

        alone = outbreak("db", direction, [("P7", "", "")], {})
        traced = run("db", direction, "P7", "--brief").splitlines()
        assert [f"{row.date} {row.property}" for row in alone] == traced


@contextlib.contextmanager
def district_unchanged(live):
    """Checks that the district has the same traces and movements after the block as before it."""
    traces = [run("db", direction, "P7") for direction in ("forward", "backward")]
    yield
    assert traces == [run("db", direction, "P7") for direction in ("forward", "backward")]
    assert run("db", "verify") == f"verified {len(live):,} movements\n"
    for order in ("sender", "receiver"):
        listed = run("db", "list", "--by", order).splitlines()[1:]
        assert sorted(listed) == sorted(",".join(row) for row in live)


def check_district_merge(live):
    with district_unchanged(live):
        run("db", "merge")


def check_district_import(sent, live):
    """Imports every row again, once the merge has dropped the withdrawn ones from the segments."""
    with district_unchanged(live):
        assert run("db", "import", "-", rows=sent) == (
            "added 0 movements, and skipped 236,000 repeats and 4,000 withdrawn movements\n")


def check_long_chain():
    """One chain of 100,000 movements, all on the same day."""
    run("chain", "init")
    rows = [(f"W{n}", f"P{n}", f"P{n + 1}", date(0), date(0)) for n in range(100_000)]
    run("chain", "import", "-", rows=rows)
    assert run("chain", "forward", "P0", "--brief").count("\n") == 100_000
    assert run("chain", "backward", "P100000", "--brief").count("\n") == 100_000
    for direction, case in (("forward", "P0"), ("backward", "P100000")):
        found = outbreak("chain", direction, [(case, "", "")], {})
        assert sorted(int(row.steps) for row in found) == list(range(1, 100_001))


def check_busy_market():
    """50,000 arrivals from a hundred cases, and 50,000 departures, which make a billion pairs."""
    run("market", "init")
    rows = [(f"A{n}", f"C{n % 100:02}", "Mart", date(n % 28), "") for n in range(50_000)]
    rows += [(f"D{n}", "Mart", f"P{n}", date(n % 28), "") for n in range(50_000)]
    run("market", "import", "-", rows=rows)
    cases = [(f"C{n:02}", "", "") for n in range(100)]
    for markets in ({}, {"Mart": 0}, {"Mart": 20}):
        assert len(outbreak("market", "forward", cases, markets)) == 50_001


def check_rename():
    """A saleyard that's misspelt in 20,000 of 200,000 movements, against a store where it isn't."""
    rng = random.Random(2)
    rows = []
    for n in range(200_000):
        ends = [f"P{place}" for place in rng.sample(range(10_000), 2)]
        if n % 10 < 2:
            ends[rng.randrange(2)] = ("Mrat", "Mart")[n % 10]
        day = rng.randrange(200)
        rows.append((f"{rng.getrandbits(60):x}", *ends, date(day), date(day + rng.randrange(3))))
    run("right", "init")
    run("right", "import", "-", rows=[[cell.replace("Mrat", "Mart") for cell in r] for r in rows])
    run("renamed", "init")
    for first in range(0, len(rows), 12_400):  # This makes 16 segments, and logs the rest.
        run("renamed", "import", "-", rows=rows[first:first + 12_400])

    assert run("renamed", "rename", "Mrat", "Mart") == "renamed Mrat to Mart in 20,000 movements\n"
    assert run("renamed", "status").count("segment") == 16

    def answers(store):
        found = [run(store, "list", "--by", order) for order in ("sender", "receiver", "reference")]
        for direction in ("forward", "backward"):
            found.append(run(store, direction, "P7", "--since", date(150)))
            cases = [(f"P{n}", date(150), date(177)) for n in range(100)]
            found.append(outbreak(store, direction, cases, {"Mart": 1}, "--since", date(150)))
        assert all(len(answer) > 1000 for answer in found)
        return found

    expected = answers("right")
    for command in ("verify", "seal", "merge"):
        run("renamed", command)
        assert run("renamed", "import", "-", rows=rows) == (
            "added 0 movements, and skipped 180,000 repeats and 20,000 withdrawn movements\n")
        assert answers("renamed") == expected


def main():
    sent, live = build_district()
    check_district_traces(live)
    check_district_outbreaks(live)
    check_district_merge(live)
    check_district_import(sent, live)
    check_long_chain()
    check_busy_market()
    check_rename()


main()
