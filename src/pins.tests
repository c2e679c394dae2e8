import ./angles { Direction }
import ./fixtures { castor, dubhe, half_hour, hanle, midnight, regulus, sirius }
import ./sky { Coordinates }
import ./skyline { Skyline }
import ./visit { Target }

fn row(star: Coordinates, seconds: Int, not_before: Instant? = none) -> Target {
  Target { name: "x", star, seconds, not_before }
}

fn times_of(pinned: Pinned, night: Night) -> List<Text> {
  pinned.entries.map(entry => entry.target.not_before.map(at => night.clock(at)) else "none")
}

// Each row's `not_before`, once the list has been repaired and pinned.
fn pins_of(targets: [Target], night: Night = half_hour, site: Site = hanle()) -> List<Text> {
  repaired = repair.plan(site, night, midnight - 600, targets)
  times_of(pin(site, night, midnight - 600, repaired), night)
}

test "each row gets its start's minute, even if that's shared or before dusk" {
  expect pins_of([row(sirius, 52), row(sirius, 1), row(sirius, 125), row(sirius, 5, midnight + 10)])
    == ["00:00:00", "00:00:00", "00:01:00", "00:03:00"]
  expect pins_of([]).is_empty()
}

test "a not_before that's later in the minute is never made earlier" {
  series = [
    row(regulus, 60, midnight + 65),
    row(regulus, 60, midnight + 121),
    row(regulus, 60, midnight + 179),
  ]
  expect pins_of(series) == ["00:01:05", "00:02:01", "00:03:00"]
}

test "a minute that begins before the Sun's noon isn't used" {
  rows = [row(sirius, 60), row(sirius, 60)]
  expect pins_of(rows, Night { ..half_hour, noon: midnight + 1 }) == ["none", "00:01:00"]
  expect pins_of(rows, Night { ..half_hour, noon: midnight }) == ["00:00:00", "00:01:00"]
}

// It passes due south while a mount that leaves north at dusk is turning to it. So the mount goes
// clockwise, unless the row is pinned.
const crossing = Coordinates { right_ascension: 104.6, declination: -10.0 }
const never_up = Coordinates { right_ascension: 0.0, declination: -80.0 }

fn from_dusk(stars: [Coordinates], site: Site = hanle()) -> (List<Text>, List<Int>) {
  start = half_hour.dusk
  repaired = repair.plan(site, half_hour, start, stars.map(star => row(star, 60)))
  pinned = pin(site, half_hour, start, repaired)
  (times_of(pinned, half_hour), pinned.withheld)
}

test "a pin is withheld if it would make a later row unwind, and the others are kept" {
  expect from_dusk([crossing, dubhe, dubhe]) == (["none", "00:06:00", "00:07:00"], [0])
  expect from_dusk([crossing, dubhe, never_up]) == (["none", "00:06:00"], [0])
}

test "a pin may only bring a start forward in a list that needed repair" {
  expect from_dusk([crossing]) == (["none"], [0])
  expect from_dusk([crossing, never_up]) == (["00:03:00"], [])
}

test "a pin may send the mount the other way, if every row keeps its time" {
  var site = hanle()
  site.mount.altitude.speed = 100
  expect from_dusk([crossing], site) == (["00:05:00"], [])
}

type Barrier = ridge | altitude_limit

// Regulus is rising, and is first clear at this second.
fn site_where_regulus_clears(barrier: Barrier, at: Instant) -> Site {
  var site = hanle()
  altitude = sky.star_direction(site.place, regulus, at).altitude
  match barrier {
    :ridge => site.skyline = Skyline([Direction { azimuth: 0, altitude: altitude - 1 }])
    :altitude_limit => site.mount.altitude.min = altitude
  }

  site
}

test "a pinned star that has only just risen is still exposed if the row before is dropped" {
  filler = row(castor, each(100, 120, 140))
  starts_at = schedule.follow(hanle(), half_hour, midnight, [
    filler,
    row(regulus, 60),
  ]).visits[1].exposure.start
  site = site_where_regulus_clears(each(Barrier.all), starts_at - each(0, 5, 30))
  own_time: Instant? = each(none, starts_at - 10, starts_at - 70)

  repaired = repair.plan(site, half_hour, midnight, [filler, row(regulus, 60, own_time)])
  pinned = pin(site, half_hour, midnight, repaired)
  expect repaired.set_aside.is_empty()
  expect follow(site, half_hour, midnight, pinned.entries[1..]).is_as_planned()
}

// A list's first row starts at dusk, which is 00:00:50.
const late_dusk = Night { ..half_hour, dusk: midnight + 50 }

test "a row only keeps its minute, or its own later time, if its star is clear by then" {
  barrier = each(Barrier.all)
  for (own_time, clear_at, pinned_to) in [
    (-60, 0, "00:00:00"),
    (-60, 1, "00:00:50"),
    (0, 1, "00:00:50"),
    (20, 20, "00:00:20"),
    (20, 21, "00:00:50"),
  ] {
    site = site_where_regulus_clears(barrier, midnight + clear_at)
    expect pins_of([row(regulus, 60, midnight + own_time)], late_dusk, site) == [pinned_to]
  }
}

// The spire is so thin that it hides the star for just this second.
fn site_with_spire(star: Coordinates, at: Instant) -> Site {
  var site = hanle()
  azimuth = sky.star_direction(site.place, star, at).azimuth
  site.skyline = Skyline([
    Direction { azimuth: azimuth - 1, altitude: 10_000 },
    Direction { azimuth, altitude: 60_000 },
    Direction { azimuth: azimuth + 1, altitude: 10_000 },
  ])
  site
}

test "a star that passes behind a spire within its minute is pinned to its second" {
  site = site_with_spire(sirius, midnight + each(0, 25, 49))
  expect pins_of([row(sirius, 60)], late_dusk, site) == ["00:00:50"]
}

test "in the minute of the Sun's noon, only a row with its own time is pinned to its second" {
  polar = Night { ..late_dusk, noon: midnight + 1 }
  site = site_where_regulus_clears(:ridge, midnight + 30)
  expect pins_of([row(regulus, 60)], polar, site) == ["none"]
  expect pins_of([row(regulus, 60, midnight + 20)], polar, site) == ["00:00:50"]
}

test "a pin to the second is withheld like any other, and the row doesn't get its minute instead" {
  site = site_with_spire(crossing, midnight + 181)
  expect from_dusk([crossing, never_up], site) == (["00:03:13"], [])
  expect from_dusk([crossing, dubhe], site) == (["none", "00:06:00"], [0])
}
