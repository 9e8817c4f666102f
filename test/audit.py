#!/usr/bin/env python3
"""Runs the built program on large cities, and checks the rules against the report that it prints."""
import math
import os
import random
import re
import subprocess
from collections import Counter
from decimal import Decimal


def miles(a, b):
    east = abs(a[1] - b[1])
    east = min(east, 360 - east) * math.cos(math.radians((a[0] + b[0]) / 2))
    return math.radians(abs(a[0] - b[0]) + east) * 3958.8


def number(text):
    return Decimal(text.replace(",", ""))


def write_sheet(path, columns, rows):
    with open(path, "w") as sheet:
        print("name,latitude,longitude," + columns, file=sheet)
        for row in rows:
            print(*row, sep=",", file=sheet)


def run(stops, limit, van_load, share, skipped):
    """Returns the rows of each section of the report, by the first word of its title.

    The warning has no rows, so it's given as its one line.
    """
    options = f"--stops {stops} --max-trip {limit} --van-load {van_load} --min-share {share}".split()
    command = [os.environ["PROGRAM"], "homes.csv", "hosts.csv", *options]
    command += [f"--skip={host.lower()}" for host in reversed(skipped)]
    sections = {}
    for section in subprocess.check_output(command, text=True).split("\n\n"):
        title, *rows = section.splitlines()
        sections[title.split()[0]] = [re.split(" {2,}", row.strip()) for row in rows] or title
    return sections


def score(row):
    """Ranks a row that's given by its headings. Higher is better."""
    return -number(row.get("Shortfall", "0")), number(row["Served"]), -number(row["Total miles"])


def by_heading(rows):
    return [dict(zip(rows[0], row)) for row in rows[1:]]


def audit_minimums(report, minimum, served, at, limit):
    short = {home: minimum[home] - served[home] for home in minimum if served[home] < minimum[home]}
    listed = [(home, *map(number, counts)) for home, *counts in report.get("Short", [])[1:]]
    assert listed == [(home, minimum[home], served[home], short[home]) for home in short]

    # No chain of families who trade places leads from a shortfall to a family that wasn't promised.
    waiting, unseen = list(short), {row[0] for row in report["Stops"][1:]}
    while waiting:
        home = waiting.pop()
        assert served[home] <= minimum[home], home
        reached = {host for host in unseen if miles(at[home], at[host]) <= limit}
        unseen -= reached
        waiting += [row[0] for row in report["Assignments"][1:] if row[3] in reached]
    assert all(row[1] == row[2] for row in report["Stops"][1:] if row[0] not in unseen)

    chosen, without = by_heading(report["Cost"])
    assert score(chosen) == score(by_heading(report["Gain"])[0]) >= score(without)
    return sum(short.values())


def reason(reached, stops, skipped):
    """Says why a neighborhood that reaches these hosts has unserved families."""
    if not reached:
        return "no listed host is within the limit"
    if reached <= set(skipped):
        return "only skipped hosts are within the limit"
    if reached.isdisjoint(stops):
        return "no stop is within the limit"
    return "the stops within the limit are full"


def audit(
    home_count, host_count, most_families, area, stops, limit, van_load,
    pinned=("H3", "H7"), share=0, skipped=(),
):
    rng = random.Random(1)
    families = {f"N{i}": rng.randint(0, most_families) for i in range(home_count)}
    capacity = {f"H{i}": rng.randint(van_load // 2, van_load * 5 // 4) for i in range(host_count)}
    at = {name: [round(rng.uniform(*side), 5) for side in area] for name in [*families, *capacity]}
    write_sheet("homes.csv", "families", [(name, *at[name], families[name]) for name in families])
    write_sheet(
        "hosts.csv",
        "capacity,pinned",
        [(name, *at[name], capacity[name], name in pinned) for name in capacity],
    )
    report = run(stops, limit, van_load, share, skipped)

    served, loads, travel, longest = Counter(), Counter(), 0, 0
    for home, count, trip, host in report["Assignments"][1:]:
        exact = miles(at[home], at[host])
        assert exact <= float(trip) < exact + 0.01 and float(trip) <= limit, (home, host)
        served[home] += number(count)
        loads[host] += number(count)
        travel += number(count) * number(trip)
        longest = max(longest, number(trip))

    room = {}
    for host, load, most, *_, is_pinned in report["Stops"][1:]:
        assert host not in room and number(load) == loads[host], host
        assert number(most) == min(capacity[host], van_load), host
        assert (is_pinned == "yes") == (host in pinned), host
        room[host] = number(most) - loads[host]
    assert len(room) == stops and min(room.values()) >= 0
    assert {*pinned, *loads} <= set(room)
    assert report.get("Skipped", []) == [[host] for host in skipped]
    assert set(skipped).isdisjoint(room)
    assert not any(row[0] == f"Open {host}" for row in report["Stop"] for host in skipped)

    unserved = Counter()
    for home, count, why in report.get("Unserved", [])[1:]:
        reached = {host for host in capacity if miles(at[home], at[host]) <= limit}
        assert why == reason(reached, room, skipped), home
        unserved[home] += number(count)
        assert all(room[host] == 0 or miles(at[home], at[host]) > limit for host in room), home
    assert served + unserved == +Counter(families)

    summary = {label: number(value) for label, value in report["Plan"]}
    assert summary["Families served"] == sum(served.values())
    assert summary["Families unserved"] == sum(unserved.values())
    assert abs(summary["Average trip"] - travel / sum(served.values())) <= Decimal("0.005")
    assert summary["Longest trip"] == longest

    shortfall = 0
    if share:
        minimum = {home: (families[home] * share + 99) // 100 for home in families}
        shortfall = audit_minimums(report, minimum, served, at, limit)
        assert summary["Shortfall"] == shortfall

    scores = [score(row) for row in by_heading(report["Gain"])]
    assert len(scores) == 3 and scores == sorted(scores)
    assert scores[0] == (-shortfall, sum(served.values()), -travel)

    free = host_count - len(pinned) - len(skipped)
    unsure = [n for n in range(stops, stops + 3) if math.comb(free, n - len(pinned)) > 20_000]
    assert ("Better" in report) == bool(unsure)
    if unsure:
        counts = " to ".join(map(str, sorted({unsure[0], unsure[-1]})))
        assert report["Better"].startswith(f"Better hosts may exist for {counts} stops,")


DETROIT = [(42.28, 42.45), (-83.28, -82.92)]
EARTH = [(-90, 90), (-180, 180)]

# Detroit by neighborhood with short loads, and then by census block group with ample ones.
audit(200, 60, most_families=40, area=DETROIT, stops=6, limit=3, van_load=400)
audit(900, 150, most_families=20, area=DETROIT, stops=8, limit=5, van_load=1400)

# The most ways to choose that are all considered: 8 of 16 hosts, and 2 more than many pins.
audit(200, 16, most_families=40, area=DETROIT, stops=8, limit=5, van_load=450, pinned=[])
TODAY = [f"H{i}" for i in range(20)]
audit(900, 150, most_families=20, area=DETROIT, stops=20, limit=8, van_load=500, pinned=TODAY)

# Counts and distances near the largest that can be given.
audit(300, 30, most_families=2**32 - 1, area=EARTH, stops=8, limit=25000, van_load=3_400_000_000)
audit(300, 30, most_families=10**8, area=EARTH, stops=8, limit=25000, van_load=2_000_000_000)

# With minimums: some that can't all be met, some that can, and the largest counts.
audit(200, 40, most_families=40, area=DETROIT, stops=6, limit=3, van_load=400, share=50)
audit(900, 150, most_families=20, area=DETROIT, stops=8, limit=5, van_load=700, share=25)
audit(200, 16, most_families=40, area=DETROIT, stops=8, limit=5, van_load=300, pinned=[], share=50)
audit(300, 30, 2**32 - 1, area=EARTH, stops=8, limit=25000, van_load=3_400_000_000, share=100)
audit(300, 30, 10**8, area=EARTH, stops=8, limit=25000, van_load=1_000_000_000, share=33)

# With most of the hosts skipped, so that some neighborhoods reach no others.
CLOSED = [f"H{i}" for i in range(150) if i % 4 != 3]
audit(900, 150, most_families=20, area=DETROIT, stops=8, limit=2, van_load=500, skipped=CLOSED)
audit(200, 60, 40, area=DETROIT, stops=6, limit=3, van_load=400, share=50, skipped=CLOSED[:45])
