#!/usr/bin/env python3
"""Repairs and pins the audit's random lists with the built program, and checks what must hold."""
import csv
import os
import random
import re
import sys
from collections import Counter
from functools import partial

from audit import (
    COLUMNS, SLACK, Site, as_row, audit_deadlines, audit_night, clock, draw_targets, is_within, run,
    run_targets, with_accepted_deadline, write_site,
)

JUST_RISEN = [127, 135, 302]  # About one seed in 50 has a row that's pinned to its second.

seen = Counter()  # How often each fate came up.
pins = Counter()  # The same, for what pinning did with a row.


def read(path):
    with open(path, newline="") as file:
        return list(csv.DictReader(file))


def write(path, rows):
    with open(path, "w", newline="") as file:
        writer = csv.DictWriter(file, rows[0])
        writer.writeheader()
        writer.writerows(rows)


def starts(site, report):
    return [site.time(shown) for shown in re.findall(r"^ *\d+  star .* (\S+:\S+) ", report, re.M)]


def stays_clear(site, row, first, last):
    """Whether the row's star is clear at each of these seconds, leaning each way by the slack."""
    def is_clear(at, lean):
        azimuth, altitude = site.look((int(row["ra"]), int(row["dec"])), at)
        clearance, slack = site.clearance(azimuth, altitude)
        return clearance > -lean * slack and is_within(site.altitude, altitude, lean * SLACK)

    return {all(is_clear(at, lean) for at in range(first, last + 1)) for lean in (1, -1)}


def check_pins(site, plan, source, unpinned, rows):
    """Pins `source`, whose repair without --pin gave the result `unpinned` and these rows."""
    name = f"pinned-{source}"
    pinned = plan(source, "--repair", name, "--pin")
    assert pinned.returncode == unpinned.returncode, pinned.stderr
    report, lines = pinned.stdout.rsplit("\n\n", 1)
    checked = plan(name)
    assert (checked.returncode, checked.stdout) == (0, report + "\n")

    was, now = starts(site, unpinned.stdout), starts(site, report)
    expected = unpinned.stdout.rsplit("\n\n", 1)[1]
    assert len(was) == len(now) == len(rows) and all(a >= b for a, b in zip(was, now))
    assert was == now or expected != "Nothing to repair.\n"

    withheld = [int(n) - 1 for n in re.findall(r"#(\d+) isn't pinned", pinned.stderr)]
    assert len(withheld) == len(pinned.stderr.splitlines())
    wanted = []
    for row, start, written in zip(rows, was, read(name)):
        minute = start - start % 60
        had = site.time(row["not_before"]) if row["not_before"] else site.noon - 1
        pin, kind = max(minute, had), "set" if minute > had else "same" if minute == had else "later"
        verdicts = stays_clear(site, row, pin, start)
        if len(verdicts) == 2:  # It's too near the edge for the model to call.
            verdicts = {written["not_before"] != clock(start)}
        if pin >= site.noon and verdicts == {False}:
            pin, kind = start, "second"
        wanted.append({**row, "not_before": clock(pin)} if pin > had else row)
        pins[kind] += 1

    new = [rows[i] if i in withheld else row for i, row in enumerate(wanted)]
    assert read(name) == new
    os.remove(name)

    # A pin is only withheld if, with those before it, it would spoil a row or move its start.
    for i in withheld:
        pins["withheld"] += 1
        write("tried.csv", new[:i] + [wanted[i]] + rows[i + 1:])
        tried = plan("tried.csv")
        shifts = [b - a for a, b in zip(was, starts(site, tried.stdout))]
        is_moved = any(shifts) if expected == "Nothing to repair.\n" else max(shifts) > 0
        assert tried.returncode == 1 or is_moved

    def held(found):
        return f"#{found[1]}, with not_before {new[int(found[1]) - 1]['not_before']}."

    count = sum(a != b for a, b in zip(rows, new))
    expected = re.sub(r"#(\d+), with not_before \S+", held, expected)
    assert lines == f"{expected}Pinned {count} {'row' if count == 1 else 'rows'}.\n"


def check(seed):
    rng = random.Random(seed)
    site = Site(rng)
    write_site(site)
    night = audit_night(site, run_targets(site, []))
    if not night:
        return

    start = rng.randint(site.noon, night.dawn)
    drawn = draw_targets(rng, site, max(start, night.dusk), 20)
    audit_deadlines(site, night, drawn)
    targets = [with_accepted_deadline(night, target) for target in drawn]
    old = [dict(zip(COLUMNS, as_row(target, f"star {n}"))) for n, target in enumerate(targets, 1)]
    write("list.csv", old)

    plan = partial(run, site, start)
    repaired = plan("list.csv", "--repair", f"{seed}.csv")
    assert not repaired.stderr, repaired.stderr
    report, fates = repaired.stdout.rsplit("\n\n", 1)
    checked = plan(f"{seed}.csv")
    assert (checked.returncode, checked.stdout) == (0, report + "\n")

    new = read(f"{seed}.csv")
    fates = dict(re.findall(r"^Row (\d+) star \1: (.*)", fates, re.MULTILINE))
    for number, row in enumerate(old, 1):
        fate = fates.get(str(number), "kept")
        seen[re.sub(r"[\d:]+", "N", fate)] += 1
        if held := re.search(r"with not_before (.*:00)\.", fate):
            assert not row["not_before"] or site.time(row["not_before"]) < site.time(held[1])
            row["not_before"] = held[1]
        assert new.count(row) == (0 if fate.startswith("left out") else 1)
        if place := re.match(r"now #(\d+)", fate):
            assert new[int(place[1]) - 1] == row

    left_out = sum(fate.startswith("left out") for fate in fates.values())
    assert (len(new) + left_out, repaired.returncode) == (len(old), min(left_out, 1))

    again = plan(f"{seed}.csv", "--repair", f"{seed}-again.csv")
    assert (again.returncode, again.stdout) == (0, report + "\n\nNothing to repair.\n")
    assert read(f"{seed}-again.csv") == new

    check_pins(site, plan, "list.csv", repaired, new)
    check_pins(site, plan, f"{seed}.csv", again, new)


for seed in sorted({*range(int(sys.argv[1]) if sys.argv[1:] else 40), *JUST_RISEN}):
    try:
        check(seed)
    except AssertionError:
        print(f"seed {seed}")
        raise

assert len(seen) == 5, seen  # A row is kept, moved, held back, left out or never clear.

# A pin is set to the minute or the second, or is withheld, or the row has that minute or a later time.
assert len(pins) == 5, pins
