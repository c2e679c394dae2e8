#!/usr/bin/env python3
"""Runs the built program on random sites and lists, and audits the reports that it prints.

The sky comes from second_sky.py, so angles are compared with a little slack, and times exactly.
Where a time depends on an angle, the visit is worked out twice, leaning each way by that slack, and
the program's answer has to lie between the two. They nearly always agree to within a second.
Times are in seconds since the midnight before the night, on the site's clock.
"""
import json
import os
import random
import re
import subprocess
import tempfile
from bisect import bisect
from collections import Counter, namedtuple
from datetime import datetime, timedelta
from functools import lru_cache
from math import ceil, cos, inf, radians
from multiprocessing import Pool

import second_sky

SLACK = 0.001  # degrees between the two ways of finding a star, including the program's rounding
SUN_SLACK = 0.005  # the same for the Sun
PRINTED = 0.05  # degrees lost when an angle is printed
DAY = 86400
COLUMNS = ["name", "ra", "dec", "exposure", "not_before", "start_by"]

Axis = namedtuple("Axis", "min max speed parked")
Night = namedtuple("Night", "dusk dawn")
Target = namedtuple("Target", "star seconds not_before start_by")
State = namedtuple("State", "at winding altitude star", defaults=[None])  # the latest star exposed
Visit = namedtuple("Visit", "laps start seconds obstacle winding tracks", defaults=[False])
Lead = namedtuple("Lead", "state turns last_turn")
Stop = namedtuple("Stop", "obstacle at")
Row = namedtuple("Row", "number name wait turn start delay exposed azimuth altitude cable outcome")

NO_CABLES = Axis(-inf, inf, None, None)
CAUSES = {
    "dawn": "dawn", "skyline": "skyline", "altitude": "mount's limit", "speed": "moves faster",
    "cables": "wind the cables",
}
COSTS = ["be on time", "still be", "s more", "unwindings up to"]
PAUSES = ["tracks", "tracks, blocked", "stands", "stands, blocked"]
LOSSES = ["lost to its unwinding", "hidden anyway"]

seen = Counter()  # How often each kind of case came up.


def clock(at):
    return f"{at // 3600 % 24:02}:{at // 60 % 60:02}:{at % 60:02}"


def short_way(angle):
    return (angle + 180) % 360 - 180


def is_between(value, bounds):
    return min(bounds) <= value <= max(bounds)


def is_within(axis, angle, slack):
    return axis.min - slack <= angle <= axis.max + slack


def azimuth_slack(altitude):
    """The lines of azimuth crowd together near the zenith."""
    return SLACK / cos(radians(altitude))


class Site:
    """A random observatory on a random date. A third of them are at Hanle."""

    def __init__(self, rng):
        self.date = datetime(2000, 1, 1) + timedelta(rng.randrange(36500))
        self.latitude, self.longitude, self.utc_offset = rng.choice([
            (32.7794, 78.9642, 19800),
            (rng.uniform(-60, 60), rng.randint(-720, 720) / 4, 900 * rng.randint(-48, 56)),
            (rng.uniform(-90, 90), rng.randint(-720, 720) / 4, 0),
        ])
        self.dark_below = rng.choice([-18, -18, -12, -0.833])
        low, high = -rng.choice([150, 190, 270, 400]), rng.choice([150, 190, 270, 400])
        self.azimuth = Axis(low, high, rng.choice([0.1, 0.5, 1, 1, 3]), rng.randint(low, high))
        low, high = rng.choice([0, 0, 25]), rng.choice([70, 85, 90, 90])
        self.altitude = Axis(low, high, rng.choice([0.2, 1, 2]), rng.randint(low, high))
        self.settle = rng.choice([0, 5, 30])
        bearings = rng.sample(range(360), rng.choice([1, 2, 5, 36, 36]))
        self.survey = [(azimuth, rng.randint(2, 30)) for azimuth in bearings]

        self.ridge = sorted((a + lap, height) for a, height in self.survey for lap in (-360, 0, 360))
        self.noon = (DAY // 2 - int(self.longitude * 240) + self.utc_offset) % DAY
        self.epoch = (self.date - datetime(2000, 1, 1, 12)).total_seconds() - self.utc_offset

    def as_json(self):
        return {
            "name": "Audit", "latitude": self.latitude, "longitude": self.longitude,
            "utc_offset": self.zone(), "dark_below": self.dark_below, "skyline": self.survey,
            "mount": {
                "azimuth": self.azimuth._asdict(), "altitude": self.altitude._asdict(),
                "settle_seconds": self.settle,
            },
        }

    def zone(self):
        return "+-"[self.utc_offset < 0] + clock(abs(self.utc_offset))[:5]

    def time(self, shown):
        h, m, s = map(int, shown.split(":"))
        return self.noon + (h * 3600 + m * 60 + s - self.noon) % DAY

    @lru_cache(maxsize=20_000)
    def look(self, star, at):
        return second_sky.direction(self.latitude, self.longitude, star, (self.epoch + at) / DAY)

    def darkness(self, at):
        """How far the Sun is below `dark_below`."""
        return self.dark_below - self.look(second_sky.sun((self.epoch + at) / DAY), at)[1]

    @lru_cache(maxsize=20_000)
    def clearance(self, azimuth, altitude):
        """How far a direction is above the ridge, and the slack in that."""
        i = bisect(self.ridge, (azimuth, 90))
        (left, low), (right, high) = self.ridge[i - 1], self.ridge[i]
        slope = (high - low) / (right - left)
        return altitude - low - slope * (azimuth - left), SLACK + abs(slope) * azimuth_slack(altitude)


def draw_targets(rng, site, start, count):
    side = 1 if site.latitude > 0 else -1
    longest = rng.choice([200, 600, 2400])
    targets = []
    for i in range(count):
        due = start + i * (longest // 4 + 50)  # This is roughly when the mount gets there.
        star = rng.randrange(360), side * rng.randint(-40, 89)
        if rng.random() < 0.1:  # This one swings around fast, as it passes near the zenith.
            overhead = second_sky.rotation(site.longitude, (site.epoch + due) / DAY)
            star = round(overhead + rng.uniform(0, 5)) % 360, round(site.latitude)
        times = sorted(site.time(clock(due + rng.randint(-900, 900))) for _ in range(2))
        not_before = times[0] if rng.random() < 0.15 else None
        start_by = times[1] if rng.random() < 0.4 else None
        if targets and rng.random() < 0.2:  # This one repeats a star, often after a pause.
            earlier = rng.choice(targets[-2:])
            star = earlier.star
            if rng.random() < 0.7:
                pause = rng.randint(1, rng.choice([40, 40, 900]))
                not_before = site.time(clock((earlier.not_before or due) + earlier.seconds + pause))
                start_by = rng.choice([None, not_before])
        targets.append(Target(star, rng.randint(1, longest), not_before, start_by))
    return targets


def write_site(site):
    with open("site.json", "w") as file:
        json.dump(site.as_json(), file)


def as_row(target, name="star"):
    """The target's cells, in the order of COLUMNS."""
    (ra, dec), seconds, *times = target
    return [name, str(ra), str(dec), str(seconds), *("" if at is None else clock(at) for at in times)]


def run(site, start, path, *options):
    """Runs the program on site.json and the list at `path`. With no `start`, it starts at dusk."""
    command = [os.environ["PROGRAM"], "site.json", path, "--date", f"{site.date:%Y-%m-%d}", *options]
    if start is not None:
        command += ["--start", clock(start)]
    return subprocess.run(command, capture_output=True, encoding="utf-8")


def run_targets(site, targets, start=None):
    """Writes the targets to list.csv, and runs the program on that."""
    with open("list.csv", "w") as file:
        file.writelines(",".join(row) + "\n" for row in [COLUMNS, *map(as_row, targets)])
    return run(site, start, "list.csv")


def latest_deadline(night):
    return night.dawn + 3600


def is_deadline_too_late(night, target):
    return target.start_by is not None and target.start_by > latest_deadline(night)


def audit_deadlines(site, night, targets):
    """Checks that the first start_by that's over an hour after dawn is refused, if there is one."""
    if slips := [i for i, target in enumerate(targets) if is_deadline_too_late(night, target)]:
        result = run_targets(site, targets)
        assert (result.returncode, result.stdout) == (2, "")
        assert re.search(f"line {slips[0] + 2}: start_by .* 24-hour clock", result.stderr), result.stderr
        seen["start_by refused"] += 1


def with_accepted_deadline(night, target):
    """A start_by that's too late becomes the latest allowed, or goes if not_before is after that."""
    if not is_deadline_too_late(night, target):
        return target
    latest = latest_deadline(night)
    return target._replace(start_by=None if (target.not_before or latest) > latest else latest)


# In the model below, `lean` is 1 to give the telescope the benefit of the slack, or -1 to deny it.


def turn_time(site, state, winding, altitude, lean):
    rotation, climb = abs(winding - state.winding), abs(altitude - state.altitude)
    if rotation + climb < 1e-9:
        return 0
    rotation -= lean * (azimuth_slack(altitude) + azimuth_slack(state.altitude))
    climb -= lean * 2 * SLACK
    moving = max(rotation / site.azimuth.speed, climb / site.altitude.speed)
    return moving + site.settle if moving > 0 else 0


def ready_time(night, state, target):
    return max(state.at, night.dusk, target.not_before or night.dusk)


def mount_obstacle(site, step, winding, altitude, lean, cables):
    """What keeps the mount from following a star that has moved `step` around in one second."""
    room = lean * azimuth_slack(altitude)
    return (
        "altitude" if not is_within(site.altitude, altitude, lean * SLACK)
        else "speed" if abs(step) * (1 - 2 * radians(room)) > site.azimuth.speed + lean * SLACK
        else "cables" if not is_within(cables, winding, room)
        else None
    )


def attempt(site, night, state, target, laps, lean, cables):
    """The visit that goes `laps` beyond the short way, and whether it ends past the cable limit."""
    at, start = ready_time(night, state, target), None
    winding = state.winding + 360 * laps + lean * 2 * SLACK  # Half a turn could go either way.
    while True:
        azimuth, altitude = site.look(target.star, at)
        step = short_way(azimuth - winding)
        winding += step
        if start is None:
            if at <= night.dawn and turn_time(site, state, winding, altitude, lean) > at - state.at:
                at += 1
                continue
            start, step = at, 0

        clearance, slack = site.clearance(azimuth, altitude)
        overwinds = not is_within(cables, winding, lean * azimuth_slack(altitude))
        obstacle = (
            "dawn" if at > night.dawn
            else "skyline" if clearance <= -lean * slack
            else mount_obstacle(site, step, winding, altitude, lean, cables)
        )
        if obstacle or at == start + target.seconds:
            seconds = max(at - start - 1, 0) if obstacle else target.seconds
            return Visit(laps, start, seconds, obstacle, winding), overwinds
        at += 1


def follow_wait(site, state, end, lean):
    """The state at `end` of a mount that keeps following its star, or None if it can't."""
    for at in range(state.at + 1, end + 1):
        azimuth, altitude = site.look(state.star, at)
        step = short_way(azimuth - state.winding)
        state = State(at, state.winding + step, altitude, state.star)
        if mount_obstacle(site, step, state.winding, altitude, lean, site.azimuth):
            return None
    return state


def tracked_visit(site, night, state, target, lean):
    """The visit that tracks through the target's wait, or None if the mount stands still."""
    ready = ready_time(night, state, target)
    if target.star == state.star and ready > state.at:
        if arrival := follow_wait(site, state, ready, lean):
            visit, overwinds = attempt(site, night, arrival, target, 0, lean, site.azimuth)
            return None if overwinds else visit._replace(tracks=True)


def turned_visit(site, night, state, target, lean, cables):
    ways = [attempt(site, night, state, target, 0, lean, cables)]
    short, overwinds = ways[0]
    if overwinds:
        back = -1 if short.winding > state.winding else 1
        for laps in (back, -back, 2 * back, -2 * back):
            ways.append(attempt(site, night, state, target, laps, lean, cables))
    return max(ways, key=lambda way: (way[0].seconds, not way[0].seconds and not way[1]))[0]


def expected_visits(site, night, state, target, free_until=None):
    """What the notes say that the telescope does, leaning each way.

    With `free_until`, a turn and its exposure take no notice of the cables, and stop at that time.
    """
    until, cables = (night._replace(dawn=free_until), NO_CABLES) if free_until else (night, site.azimuth)
    return [
        tracked_visit(site, night, state, target, lean)
        or turned_visit(site, until, state, target, lean, cables)
        for lean in (1, -1)
    ]


def is_expected(start, seconds, expected):
    """A whole exposure is as long whenever it starts, and one that's stopped ends as soon."""
    return is_between(start, [visit.start for visit in expected]) and (
        is_between(seconds, [visit.seconds for visit in expected])
        or is_between(start + seconds, [visit.start + visit.seconds for visit in expected])
    )


def worth(visit):
    """Longer is better, and then sooner."""
    return (visit.seconds, -visit.start) if visit.seconds else (0, 0)


def audit_night(site, result):
    """Checks dusk and dawn against the Sun, and returns them, or None if there's no night."""
    minutes = range(site.noon, site.noon + DAY, 60)
    if result.returncode == 2:
        assert "it doesn't get dark" in result.stderr, result.stderr
        assert all(site.darkness(at) < SUN_SLACK for at in minutes)
        seen["no night"] += 1
        return None

    *shown, zone = re.search(r"Dark from (\S+) to (\S+) \(UTC(\S+)\)", result.stdout).groups()
    dusk, dawn = map(site.time, shown)
    assert zone == site.zone()
    assert all(site.darkness(at) > -SUN_SLACK for at in [*range(dusk, dawn, 60), dawn])
    assert dusk == site.noon or site.darkness(dusk - 1) < SUN_SLACK
    assert dawn == site.noon + DAY - 1 or site.darkness(dawn + 1) < SUN_SLACK
    assert dusk - 60 <= max(minutes, key=site.darkness) <= dawn + 60
    return Night(dusk, dawn)


def audit_safety(site, night, state, target, row, finding):
    """Follows an exposure second by second, and returns the state at its end."""
    start = site.time(row.start)
    assert start == state.at + int(row.wait) + int(row.turn) >= (target.not_before or start)

    # The Cable column says which lap the exposure ends on, so this works backward from there.
    winding, states = float(row.cable), []
    for at in reversed(range(start, start + int(row.exposed) + 1)):
        azimuth, altitude = site.look(target.star, at)
        winding += short_way(azimuth - winding)
        states.append(State(at, winding, altitude, target.star))
        clearance, slack = site.clearance(azimuth, altitude)
        assert clearance > -slack and night.dusk <= at <= night.dawn
        assert is_within(site.altitude, altitude, SLACK)
        assert is_within(site.azimuth, winding, azimuth_slack(altitude))

    end = states[0]
    assert abs(end.winding - float(row.cable)) < PRINTED + azimuth_slack(end.altitude)
    assert abs(short_way(azimuth - float(row.azimuth))) < PRINTED + azimuth_slack(altitude)
    assert abs(altitude - float(row.altitude)) < PRINTED + SLACK
    if unwinding := re.search(r"Unwinds (\S+)° in (\d+) s", finding):
        slack = PRINTED + azimuth_slack(altitude) + azimuth_slack(state.altitude)
        assert abs(winding - state.winding - float(unwinding[1])) < slack and unwinding[2] == row.turn

    # With no turn, the mount got there by following the star, within its limits and on the same lap.
    if row.turn == "0" and target.star == state.star:
        arrival = follow_wait(site, state, start, 1)
        assert arrival and abs(arrival.winding - winding) < SLACK
        return end

    # A turn has time to settle, and is no longer than that unless the mount was still chasing.
    needed = [ceil(turn_time(site, state, winding, altitude, lean)) for lean in (1, -1)]
    if start > ready_time(night, state, target):
        assert int(row.turn) >= needed[0] and row.wait == "0"
    else:
        assert is_between(int(row.turn), needed)
    return end


def audit_visit(site, night, state, target, row, finding):
    """Checks that what's said of a target is safe and true, and returns the next state."""
    exposed, stop = int(row.exposed), read_stop(site, finding)
    assert (exposed == target.seconds) == (not stop)
    if stop and stop.obstacle == "skyline":
        clearance, slack = site.clearance(*site.look(target.star, stop.at + (exposed > 0)))
        assert clearance < slack

    if not exposed:
        assert (row.outcome, row.wait, row.turn) == ("BLOCKED", "0", "0") and "Blocked" in finding
        assert abs(state.winding - float(row.cable)) < PRINTED + azimuth_slack(state.altitude)
        return state

    end = audit_safety(site, night, state, target, row, finding)
    if stop:
        assert f"Interrupted at {clock(end.at)}, after {exposed} of {target.seconds} s" in finding

    late = site.time(row.start) - target.start_by if target.start_by is not None else 0
    problems = ["INTERRUPTED"] * bool(stop) + ["LATE"] * (late > 0)
    assert row.outcome == ", ".join((problems or ["ok"]) + ["unwinds"] * ("Unwinds" in finding))
    assert ("Late" in finding) == (late > 0)
    assert late <= 0 or f"Late: it starts {late} s after {clock(target.start_by)}." in finding
    seen.update(row.outcome.split(", ") + ["wait"] * (row.wait != "0"))
    return end


def audit_choice(site, night, state, target, row, finding):
    """Checks that the target gets all that it could, and as soon as it could."""
    expected = expected_visits(site, night, state, target)
    stop = read_stop(site, finding)
    obstacle = stop and stop.obstacle
    assert obstacle in [visit.obstacle for visit in expected], expected
    assert ("the short turn" in finding) in [visit.laps != 0 for visit in expected], expected
    seen[obstacle] += 1
    if target.star == state.star and ready_time(night, state, target) > state.at:
        seen[("tracks" if expected[0].tracks else "stands") + ", blocked" * (row.exposed == "0")] += 1

    if row.outcome != "BLOCKED":
        assert row.turn == "0" or not all(visit.tracks for visit in expected), expected
        assert row.turn != "0" or row.wait == "0" or any(visit.tracks for visit in expected), expected
        assert is_expected(site.time(row.start), int(row.exposed), expected), expected
        assert any(abs(float(row.cable) - visit.winding) < 180 for visit in expected), expected
    elif obstacle != "dawn":  # The obstacle may be at the second sample, and not the first.
        assert is_expected(stop.at, 0, expected) or is_expected(stop.at - 1, 0, expected), expected
    else:
        assert min(visit.seconds for visit in expected) == 0, expected


def audit_own_loss(site, night, state, target, finding):
    """Checks that a blocked target says what its own unwinding cost it, and that no other does."""
    loss = re.search(
        r"Blocked.*\n  Without that unwinding, it would start at (.{8}) and get (\d+) s\.$", finding, re.M
    )
    assert finding.count("that unwinding") == bool(loss)
    if "Would have to unwind" not in finding:
        assert not loss
        return

    expected = [attempt(site, night, state, target, 0, lean, NO_CABLES)[0] for lean in (1, -1)]
    if loss:
        assert int(loss[2]) > 0 and is_expected(site.time(loss[1]), int(loss[2]), expected), expected
    else:
        assert min(visit.seconds for visit in expected) == 0, expected
    seen["lost to its unwinding" if loss else "hidden anyway"] += 1


def audit_delay(site, night, lead, state, end, target, row, finding):
    """Checks the Delay column and what's said of it, against a night that unwinds at no cost.

    `lead` has that night's state and the unwindings that put it ahead, or is None if it isn't ahead.
    Returns its lead after this target, which takes the real night from `state` to `end`.
    """
    exposed, is_blocked, unwinds = int(row.exposed), row.outcome == "BLOCKED", "Unwinds" in finding
    cost = re.search(r"Without the .* start at (.{8}) and .*?(?:get (\d+) s more)?\.$", finding)
    assert (row.delay == "-") == is_blocked
    is_delayed = cost or row.delay not in ("-", "0")
    if not lead:
        assert not is_delayed
        return None

    real_start = (read_stop(site, finding).at or inf) if is_blocked else site.time(row.start)
    if unwinds:  # The short turn, on a mount that has no cables, for no longer than the real one.
        expected, alone = (
            expected_visits(site, night, ahead, target, free_until=end.at)
            for ahead in (lead.state, state)
        )

        # Whether the earlier unwindings add to this one. If the leanings differ, either may be so.
        adds = [
            worth(total) > worth(own) and (lead.state.at < state.at or total.start < own.start)
            for total, own in zip(expected, alone)
        ]
        shows_own = is_between(real_start - int(row.delay), [visit.start for visit in alone])
        if not any(adds) or (shows_own and not all(adds)):
            expected, lead = alone, Lead(state, 1, row.number)
    else:
        expected = expected_visits(site, night, lead.state, target)

    def is_gain(start, seconds):
        is_ahead = lead.state.at < state.at or start < real_start
        return is_ahead and seconds > 0 and (seconds, -start) > (exposed, -real_start)

    if not is_delayed:
        assert not all(is_gain(visit.start, visit.seconds) for visit in expected), expected
        seen["delay ends"] += not is_blocked
        return lead if is_blocked and not all(visit.seconds for visit in expected) else None

    start = site.time(cost[1]) if is_blocked else real_start - int(row.delay)
    lost = int(cost[2]) if cost and cost[2] else 0
    assert is_gain(start, exposed + lost) and is_expected(start, exposed + lost, expected), expected

    gains = []
    if "LATE" in row.outcome:
        late = start - target.start_by
        gains.append(f"still be {late} s late" if late > 0 else "be on time")
    if lost:
        gains.append(f"get {lost} s more")
    turns = "the unwinding for" if lead.turns == 1 else f"the {lead.turns} unwindings up to"
    assert (cost and cost[0]) == (
        f"Without {turns} #{lead.last_turn} star, it would start at {clock(start)} "
        f"and {' and '.join(gains)}."
        if gains else None
    )
    seen.update(words for words in COSTS if words in finding)

    at = start + exposed + lost
    azimuth, altitude = site.look(target.star, at)
    near = end.winding if unwinds else max(expected, key=lambda visit: visit.seconds).winding
    return lead._replace(state=State(at, near + short_way(azimuth - near), altitude, target.star))


def read_stop(site, finding):
    if found := re.search(r"(?:Blocked|Interrupted)(?: at (.{8}))?[:,](.*)", finding):
        [obstacle] = [name for name, words in CAUSES.items() if words in found[2]]
        return Stop(obstacle, found[1] and site.time(found[1]))


def audit(seed, count):
    rng = random.Random(seed)
    site = Site(rng)
    write_site(site)
    night = audit_night(site, run_targets(site, []))
    if not night:
        return

    asked = rng.choice([None, rng.randint(site.noon, night.dawn), rng.randint(*night)])
    start = night.dusk if asked is None else asked
    drawn = draw_targets(rng, site, max(start, night.dusk), count)
    audit_deadlines(site, night, drawn)
    targets = [with_accepted_deadline(night, target) for target in drawn]
    result = run_targets(site, targets, asked)
    assert audit_night(site, result) == night
    _, table, *findings, summary = result.stdout.split("\n\n")
    findings = {text.split()[0]: text for text in findings}
    rows = [Row(*line.replace("°", "").split(None, 10)) for line in table.splitlines()[1:]]
    assert len(rows) == count
    seen["rows"] += count

    state, lead = State(start, site.azimuth.parked, site.altitude.parked), None
    for target, row in zip(targets, rows):
        finding = findings.get(f"#{row.number}", "")
        try:
            end = audit_visit(site, night, state, target, row, finding)
            if int(row.number) <= 2000:  # The model is too slow for the rest of a catalog.
                audit_choice(site, night, state, target, row, finding)
                audit_own_loss(site, night, state, target, finding)
                if "Unwinds" in finding:
                    ahead, turns, _ = lead or Lead(state, 0, None)
                    lead = Lead(ahead, turns + 1, row.number)
                lead = audit_delay(site, night, lead, state, end, target, row, finding)
            state = end
        except AssertionError:
            print(f"seed {seed}: {state}\n{lead}\n{target}\n{row}\n{finding}")
            raise

    waits, turns, exposures = (sum(int(row[column]) for row in rows) for column in (2, 3, 6))
    whole, interrupted, blocked, late = (
        sum(bool(re.search(word, row.outcome)) for row in rows)
        for word in ("^ok|^LATE", "INTERRUPTED", "BLOCKED", "LATE")
    )
    assert summary.splitlines() == [
        f"From {clock(start)} to {clock(state.at)}, with {night.dawn - state.at} s left before dawn",
        f"{exposures} s exposing + {turns} s turning + {waits} s waiting = {state.at - start} s elapsed",
        f"{whole} complete, {interrupted} interrupted, {blocked} blocked; {late} late",
    ]
    assert result.returncode == (whole < count or late > 0)


def audit_apart(seed, count):
    """Audits a night in a folder of its own, and returns the cases that came up."""
    os.chdir(tempfile.mkdtemp(dir="."))
    audit(seed, count)
    return seen


if __name__ == "__main__":
    catalog = (60, 100_000)  # This is sent as one list.
    with Pool(4, maxtasksperchild=1) as pool:
        seen = sum(pool.starmap(audit_apart, [catalog] + [(seed, 80) for seed in range(60)], 1), Counter())

    # An audit that no longer reached one of these would pass without checking it.
    assert seen["rows"] > 100_000
    others = ["no night", "wait", "LATE", "INTERRUPTED", "unwinds", "delay ends", "start_by refused"]
    for case in [*CAUSES, *COSTS, *PAUSES, *LOSSES, *others]:
        assert seen[case], f"no case of {case} came up"
