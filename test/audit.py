#!/usr/bin/env python3
"""Runs the built program on random sites and lists, and audits the reports that it prints.

The sky comes from second_sky.py, so angles are compared with a little slack, and times exactly.
Times are in seconds since the midnight before the night, on the site's clock.
"""
import json
import os
import random
import re
import subprocess
from bisect import bisect
from collections import Counter, namedtuple
from datetime import datetime, timedelta
from math import cos, radians

import second_sky

SLACK = 0.001  # degrees between the two ways of finding a star, including the program's rounding
SUN_SLACK = 0.005  # the same for the Sun
PRINTED = 0.05  # degrees lost when an angle is printed
DAY = 86400

Axis = namedtuple("Axis", "min max speed parked")
Target = namedtuple("Target", "star seconds")
Row = namedtuple("Row", "number name wait turn start delay exposed azimuth altitude cable outcome")

seen = Counter()  # How often each kind of case came up.


def clock(at):
    return f"{at // 3600 % 24:02}:{at // 60 % 60:02}:{at % 60:02}"


def short_way(angle):
    return (angle + 180) % 360 - 180


def azimuth_slack(altitude):
    """The lines of azimuth crowd together near the zenith."""
    return SLACK / cos(radians(altitude))


class Site:
    """A random observatory on a random date. A third of them are at Hanle."""

    def __init__(self, rng):
        self.date = datetime(2000, 1, 1) + timedelta(rng.randrange(36500))
        self.latitude, self.longitude, self.utc_offset = rng.choice([
            (32.7794, 78.9642, 19800),
            (rng.uniform(-60, 60), rng.randint(-720, 720) / 4, 900 * rng.randint(-48, 56)),
            (rng.uniform(-90, 90), rng.randint(-720, 720) / 4, 0),
        ])
        self.dark_below = rng.choice([-18, -18, -12, -0.833])
        limit = rng.choice([150, 190, 270, 400])
        self.azimuth = Axis(-limit, limit, rng.choice([0.5, 1, 3]), 0)
        self.altitude = Axis(0, 90, 1, 45)
        bearings = rng.sample(range(360), rng.choice([1, 2, 5, 36, 36]))
        self.survey = [(azimuth, rng.randint(2, 30)) for azimuth in bearings]

        self.ridge = sorted((a + lap, height) for a, height in self.survey for lap in (-360, 0, 360))
        self.noon = (DAY // 2 - int(self.longitude * 240) + self.utc_offset) % DAY
        self.epoch = (self.date - datetime(2000, 1, 1, 12)).total_seconds() - self.utc_offset

    def as_json(self):
        return {
            "name": "Audit", "latitude": self.latitude, "longitude": self.longitude,
            "utc_offset": self.zone(), "dark_below": self.dark_below, "skyline": self.survey,
            "mount": {"azimuth": self.azimuth._asdict(), "altitude": self.altitude._asdict()},
        }

    def zone(self):
        return "+-"[self.utc_offset < 0] + clock(abs(self.utc_offset))[:5]

    def time(self, shown):
        h, m, s = map(int, shown.split(":"))
        return self.noon + (h * 3600 + m * 60 + s - self.noon) % DAY

    def look(self, star, at):
        return second_sky.direction(self.latitude, self.longitude, star, (self.epoch + at) / DAY)

    def darkness(self, at):
        """How far the Sun is below `dark_below`."""
        return self.dark_below - self.look(second_sky.sun((self.epoch + at) / DAY), at)[1]

    def clearance(self, azimuth, altitude):
        """How far a direction is above the ridge, and the slack in that."""
        i = bisect(self.ridge, (azimuth, 90))
        (left, low), (right, high) = self.ridge[i - 1], self.ridge[i]
        slope = (high - low) / (right - left)
        return altitude - low - slope * (azimuth - left), SLACK + abs(slope) * azimuth_slack(altitude)


def draw_targets(rng, site, count):
    side = 1 if site.latitude > 0 else -1
    return [
        Target((rng.randrange(360), side * rng.randint(-40, 89)), rng.randint(1, 2400))
        for _ in range(count)
    ]


def run(site, targets):
    with open("site.json", "w") as file:
        json.dump(site.as_json(), file)
    with open("list.csv", "w") as file:
        file.write("name,ra,dec,exposure\n")
        file.writelines(f"star,{ra},{dec},{wanted}\n" for (ra, dec), wanted in targets)
    command = [os.environ["PROGRAM"], "site.json", "list.csv", "--date", f"{site.date:%Y-%m-%d}"]
    return subprocess.run(command, capture_output=True, encoding="utf-8")


def audit_night(site, result):
    """Checks dusk and dawn against the Sun, and returns them, or None if there's no night."""
    minutes = range(site.noon, site.noon + DAY, 60)
    if result.returncode == 2:
        assert "it doesn't get dark" in result.stderr, result.stderr
        assert all(site.darkness(at) < SUN_SLACK for at in minutes)
        seen["no night"] += 1
        return None

    *shown, zone = re.search(r"Dark from (\S+) to (\S+) \(UTC(\S+)\)", result.stdout).groups()
    dusk, dawn = map(site.time, shown)
    assert zone == site.zone()
    assert all(site.darkness(at) > -SUN_SLACK for at in [*range(dusk, dawn, 60), dawn])
    assert dusk == site.noon or site.darkness(dusk - 1) < SUN_SLACK
    assert dawn == site.noon + DAY - 1 or site.darkness(dawn + 1) < SUN_SLACK
    assert dusk - 60 <= max(minutes, key=site.darkness) <= dawn + 60
    return dusk, dawn


def audit_safety(site, dawn, target, row, finding, now, winding):
    """Follows an exposure from `now` second by second, and returns the winding at its end."""
    azimuth, altitude = site.look(target.star, now)
    assert abs(short_way(azimuth - float(row.azimuth))) < PRINTED + azimuth_slack(altitude)
    assert abs(altitude - float(row.altitude)) < PRINTED + SLACK
    rotation = short_way(azimuth - winding)
    if unwinding := re.search(r"Unwinds (\S+)°", finding):
        rotation += 360 * round((float(unwinding[1]) - rotation) / 360)
    assert abs(rotation) < site.azimuth.speed * int(row.turn) + 0.01
    winding += rotation

    for at in range(now, now + int(row.exposed) + 1):
        azimuth, altitude = site.look(target.star, at)
        winding += short_way(azimuth - winding)
        clearance, slack = site.clearance(azimuth, altitude)
        assert clearance > -slack and at <= dawn
        assert site.azimuth.min - azimuth_slack(altitude) < winding
        assert winding < site.azimuth.max + azimuth_slack(altitude)
    assert abs(winding - float(row.cable)) < PRINTED + azimuth_slack(altitude)
    return winding


def audit(seed, count):
    rng = random.Random(seed)
    site = Site(rng)
    targets = draw_targets(rng, site, count)
    result = run(site, targets)
    night = audit_night(site, result)
    if not night:
        return
    dusk, dawn = night

    _, table, *findings, summary = result.stdout.split("\n\n")
    findings = {text.split()[0]: text for text in findings}
    rows = [Row(*line.replace("°", "").split(None, 10)) for line in table.splitlines()[1:]]
    assert len(rows) == count
    seen["rows"] += count

    now, winding = dusk, site.azimuth.parked
    for target, row in zip(targets, rows):
        finding = findings.get(f"#{row.number}", "")
        try:
            exposed = int(row.exposed)
            assert (exposed == target.seconds) == row.outcome.startswith("ok")
            assert (exposed < target.seconds) == ("Blocked" in finding or "Interrupted" in finding)
            if hidden := re.search(r"(Blocked|Interrupted) at (.{8}).*skyline", finding):
                at = site.time(hidden[2]) + (hidden[1] == "Interrupted")
                clearance, slack = site.clearance(*site.look(target.star, at))
                assert clearance < slack
            now += int(row.wait) + int(row.turn)
            if row.outcome != "BLOCKED":
                assert now == site.time(row.start)
                winding = audit_safety(site, dawn, target, row, finding, now, winding)
                now += exposed
        except AssertionError:
            print(f"seed {seed}: {target}\n{row}\n{finding}")
            raise

    waits, turns, exposures = (sum(int(row[column]) for row in rows) for column in (2, 3, 6))
    assert f"{exposures} s exposing + {turns} s turning + {waits} s waiting = {now - dusk} s" in summary
    assert result.returncode == any(not row.outcome.startswith("ok") for row in rows)


if __name__ == "__main__":
    for seed in range(60):
        audit(seed, 80)
    audit(60, 100_000)  # A whole catalog, sent as one list.
    assert seen["rows"] > 100_000 and seen["no night"], seen
