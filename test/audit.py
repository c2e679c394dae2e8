#!/usr/bin/env python3
"""Runs the built program on random sites and lists, and audits the timetables that it prints.

The sky is worked out here in another way than the program's: from the Earth's rotation angle and
the drift of its pole. So angles are compared with a little slack, and times exactly.
"""
import json
import os
import random
import re
import subprocess
from datetime import datetime, timedelta
from math import asin, atan2, cos, degrees, radians, sin, tau

SLACK = 0.01  # degrees between the two ways of finding a star
PRINTED = 0.05  # degrees lost when an angle is printed
LATITUDE, LONGITUDE, UTC_OFFSET = 32.7794, 78.9642, 19800


def direction(star, days):
    """The azimuth and altitude of a J2000 (ra, dec), `days` after J2000."""
    ra, dec = map(radians, star)
    x, y, z = cos(dec) * cos(ra), cos(dec) * sin(ra), sin(dec)
    drift = radians(2004.19 / 3600) * days / 36525
    x, z = x * cos(drift) - z * sin(drift), x * sin(drift) + z * cos(drift)
    spin = tau * (0.7790572732640 + 1.00273781191135448 * days) + radians(LONGITUDE)
    out, east = x * cos(spin) + y * sin(spin), y * cos(spin) - x * sin(spin)
    tilt = radians(LATITUDE)
    north, up = z * cos(tilt) - out * sin(tilt), z * sin(tilt) + out * cos(tilt)
    return degrees(atan2(east, north)) % 360, degrees(asin(up))


def short_way(angle):
    return (angle + 180) % 360 - 180


def seconds(clock):
    """Seconds since the midnight before the night."""
    h, m, s = map(int, clock.split(":"))
    return (h + 24 * (h < 12)) * 3600 + m * 60 + s


def run(date, limit, speed, heights, targets):
    site = {
        "name": "Audit", "latitude": LATITUDE, "longitude": LONGITUDE, "utc_offset": "+05:30",
        "mount": {
            "azimuth": {"min": -limit, "max": limit, "speed": speed, "parked": 0},
            "altitude": {"min": 0, "max": 90, "speed": 1, "parked": 45},
        },
        "skyline": [[10 * i, height] for i, height in enumerate(heights)],
    }
    with open("site.json", "w") as file:
        json.dump(site, file)
    with open("list.csv", "w") as file:
        file.write("name,ra,dec,exposure\n")
        file.writelines(f"star,{ra},{dec},{wanted}\n" for (ra, dec), wanted in targets)
    command = [os.environ["PROGRAM"], "site.json", "list.csv", "--date", f"{date:%Y-%m-%d}"]
    return subprocess.run(command, capture_output=True, encoding="utf-8")


def audit(seed, count):
    rng = random.Random(seed)
    date = datetime(2027, 1, 1) + timedelta(rng.randrange(3650))
    limit, speed = rng.choice([150, 190, 270, 400]), rng.choice([0.5, 1, 3])
    heights = [rng.randint(2, 30) for _ in range(36)]
    targets = [((rng.randrange(360), rng.randint(-40, 89)), rng.randint(1, 2400)) for _ in range(count)]
    result = run(date, limit, speed, heights, targets)
    epoch = (date - datetime(2000, 1, 1, 12)).total_seconds() - UTC_OFFSET

    def look(star, at):
        """The star's azimuth, altitude and height above the ridge."""
        azimuth, altitude = direction(star, (epoch + at) / 86400)
        i, part = divmod(azimuth / 10, 1)
        ridge = heights[int(i)] * (1 - part) + heights[int(i + 1) % 36] * part
        return azimuth, altitude, altitude - ridge

    heading, table, *findings, summary = result.stdout.split("\n\n")
    findings = {text.split()[0]: text for text in findings}
    dusk, dawn = map(seconds, re.search(r"from (\S+) to (\S+)", heading).groups())
    rows = [line.replace("°", "").split(None, 10) for line in table.splitlines()[1:]]
    assert len(rows) == count

    now, winding = dusk, 0
    for (star, wanted), row in zip(targets, rows):
        number, _, wait, turn, start, _, exposed, _, altitude, cable, outcome = row
        finding = findings.get(f"#{number}", "")
        assert (int(exposed) == wanted) == outcome.startswith("ok"), row
        assert (int(exposed) < wanted) == ("Blocked" in finding or "Interrupted" in finding), row
        if hidden := re.search(r"(Blocked|Interrupted) at (.{8}).*skyline", finding):
            assert look(star, seconds(hidden[2]) + (hidden[1] == "Interrupted"))[2] < SLACK, row
        now += int(wait) + int(turn)
        if outcome == "BLOCKED":
            continue

        assert now == seconds(start), row
        assert abs(look(star, now)[1] - float(altitude)) < PRINTED + SLACK, row
        rotation = short_way(look(star, now)[0] - winding)
        if unwinding := re.search(r"Unwinds (\S+)°", finding):
            rotation += 360 * round((float(unwinding[1]) - rotation) / 360)
        assert abs(rotation) < speed * int(turn) + SLACK, row
        winding += rotation

        for now in range(now, now + int(exposed) + 1):
            azimuth, _, clearance = look(star, now)
            winding += short_way(azimuth - winding)
            assert clearance > -SLACK and abs(winding) < limit + SLACK and now <= dawn, row
        assert abs(winding - float(cable)) < PRINTED + SLACK, row

    waits, turns, exposures = (sum(int(row[column]) for row in rows) for column in (2, 3, 6))
    assert f"{exposures} s exposing + {turns} s turning + {waits} s waiting = {now - dusk} s" in summary
    assert result.returncode == any(not row[-1].startswith("ok") for row in rows)


for seed in range(30):
    audit(seed, 80)
audit(30, 100_000)  # A whole catalog, sent as one list.
