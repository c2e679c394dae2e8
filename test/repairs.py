#!/usr/bin/env python3
"""Repairs the audit's random lists with the built program, and checks what must always hold."""
import csv
import os
import random
import re
import subprocess
import sys
from collections import Counter

from audit import Site, audit_night, clock, draw_targets, run

seen = Counter()  # How often each fate came up.


def read(path):
    with open(path, newline="") as file:
        return list(csv.DictReader(file))


def check(seed):
    rng = random.Random(seed)
    site = Site(rng)
    night = audit_night(site, run(site, []))
    if not night:
        return

    start = rng.randint(site.noon, night.dawn)
    run(site, draw_targets(rng, site, max(start, night.dusk), 20), start)
    old = [{**row, "name": f"star {number}"} for number, row in enumerate(read("list.csv"), 1)]
    with open("list.csv", "w", newline="") as file:
        writer = csv.DictWriter(file, old[0])
        writer.writeheader()
        writer.writerows(old)

    def plan(path, *more):
        options = ["--date", f"{site.date:%Y-%m-%d}", "--start", clock(start), *more]
        command = [os.environ["PROGRAM"], "site.json", path, *options]
        return subprocess.run(command, capture_output=True, encoding="utf-8")

    repaired = plan("list.csv", "--repair", f"{seed}.csv")
    assert not repaired.stderr, repaired.stderr
    report, fates = repaired.stdout.rsplit("\n\n", 1)
    checked = plan(f"{seed}.csv")
    assert (checked.returncode, checked.stdout) == (0, report + "\n")

    new = read(f"{seed}.csv")
    fates = dict(re.findall(r"^Row (\d+) star \1: (.*)", fates, re.MULTILINE))
    for number, row in enumerate(old, 1):
        fate = fates.get(str(number), "kept")
        seen[re.sub(r"[\d:]+", "N", fate)] += 1
        if held := re.search(r"with not_before (.*:00)\.", fate):
            assert not row["not_before"] or site.time(row["not_before"]) < site.time(held[1])
            row["not_before"] = held[1]
        assert new.count(row) == (0 if fate.startswith("left out") else 1)
        if place := re.match(r"now #(\d+)", fate):
            assert new[int(place[1]) - 1] == row

    left_out = sum(fate.startswith("left out") for fate in fates.values())
    assert (len(new) + left_out, repaired.returncode) == (len(old), min(left_out, 1))

    again = plan(f"{seed}.csv", "--repair", f"{seed}-again.csv")
    assert (again.returncode, again.stdout) == (0, report + "\n\nNothing to repair.\n")
    assert read(f"{seed}-again.csv") == new


for seed in range(int(sys.argv[1]) if sys.argv[1:] else 40):
    try:
        check(seed)
    except AssertionError:
        print(f"seed {seed}")
        raise

assert len(seen) == 5, seen  # A row is kept, moved, held back, left out or never clear.
