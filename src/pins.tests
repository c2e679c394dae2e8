import ./angles { Direction }
import ./fixtures {
  castor, dubhe, half_hour, hanle, hanle_with_spire, midnight, regulus, sirius, target_of,
}
import ./sky { Coordinates }
import ./skyline { Skyline }
import ./visit { Target }

fn times_of(pinned: Pinned, night: Night) -> List<Text> {
  pinned.entries.map(entry => entry.target.not_before.map(at => night.clock(at)) else "none")
}

// Each row's `not_before`, once the list has been repaired and pinned.
fn pins_of(targets: [Target], night: Night = half_hour, site: Site = hanle()) -> List<Text> {
  repaired = repair.plan(site, night, midnight - 600, targets)
  times_of(pin(site, night, midnight - 600, repaired), night)
}

test "each row gets its start's minute, even if that's shared or before dusk" {
  expect pins_of([
    target_of(sirius, 52),
    target_of(sirius, 1),
    target_of(sirius, 125),
    target_of(sirius, 5, not_before: midnight + 10),
  ]) == ["00:00:00", "00:00:00", "00:01:00", "00:03:00"]
  expect pins_of([]).is_empty()
}

test "a not_before that's later in the minute is never made earlier" {
  series = [
    target_of(regulus, 60, not_before: midnight + 65),
    target_of(regulus, 60, not_before: midnight + 121),
    target_of(regulus, 60, not_before: midnight + 179),
  ]
  expect pins_of(series) == ["00:01:05", "00:02:01", "00:03:00"]
}

test "a minute that begins before the Sun's noon isn't used" {
  rows = [target_of(sirius, 60), target_of(sirius, 60)]
  expect pins_of(rows, Night { ..half_hour, noon: midnight + 1 }) == ["none", "00:01:00"]
  expect pins_of(rows, Night { ..half_hour, noon: midnight }) == ["00:00:00", "00:01:00"]
}

// It passes due south while a mount that leaves north at dusk is turning to it. So the mount goes
// clockwise, unless the row is pinned.
const crossing = Coordinates { right_ascension: 104.6, declination: -10.0 }
const never_up = Coordinates { right_ascension: 0.0, declination: -80.0 }

fn from_dusk(stars: [Coordinates], site: Site = hanle()) -> (List<Text>, List<Int>) {
  start = half_hour.dusk
  repaired = repair.plan(site, half_hour, start, stars.map(star => target_of(star, 60)))
  pinned = pin(site, half_hour, start, repaired)
  (times_of(pinned, half_hour), pinned.withheld)
}

test "a pin is withheld if it would make a later row unwind, and the others are kept" {
  expect from_dusk([crossing, dubhe, dubhe]) == (["none", "00:06:00", "00:07:00"], [0])
  expect from_dusk([crossing, dubhe, never_up]) == (["none", "00:06:00"], [0])
}

test "a pin may only bring a start forward in a list that needed repair" {
  expect from_dusk([crossing]) == (["none"], [0])
  expect from_dusk([crossing, never_up]) == (["00:03:00"], [])
}

test "a pin may send the mount the other way, if every row keeps its time" {
  var site = hanle()
  site.mount.altitude.speed = 100
  expect from_dusk([crossing], site) == (["00:05:00"], [])
}

type Barrier = ridge | altitude_limit

// Regulus is rising, and is first clear at this second.
fn site_where_regulus_clears(barrier: Barrier, at: Instant) -> Site {
  var site = hanle()
  altitude = sky.star_direction(site.place, regulus, at).altitude
  match barrier {
    :ridge => site.skyline = Skyline([Direction { azimuth: 0, altitude: altitude - 1 }])
    :altitude_limit => site.mount.altitude.min = altitude
  }

  site
}

test "a pinned star that has only just risen is still exposed if the row before is dropped" {
  filler = target_of(castor, each(100, 120, 140))
  starts_at = schedule.follow(hanle(), half_hour, midnight, [
    filler,
    target_of(regulus, 60),
  ]).visits[1].exposure.start
  site = site_where_regulus_clears(each(Barrier.all), starts_at - each(0, 5, 30))
  own_time: Instant? = each(none, starts_at - 10, starts_at - 70)

  repaired =
    repair.plan(site, half_hour, midnight, [filler, target_of(regulus, 60, not_before: own_time)])
  pinned = pin(site, half_hour, midnight, repaired)
  expect repaired.set_aside.is_empty()
  expect follow(site, half_hour, midnight, pinned.entries[1..]).is_as_planned()
}

// A list's first row starts at dusk, which is 00:00:50.
const late_dusk = Night { ..half_hour, dusk: midnight + 50 }

test "a row only keeps its minute, or its own later time, if its star is clear by then" {
  barrier = each(Barrier.all)
  for (own_time, clear_at, pinned_to) in [
    (-60, 0, "00:00:00"),
    (-60, 1, "00:00:50"),
    (0, 1, "00:00:50"),
    (20, 20, "00:00:20"),
    (20, 21, "00:00:50"),
  ] {
    site = site_where_regulus_clears(barrier, midnight + clear_at)
    expect pins_of([target_of(regulus, 60, not_before: midnight + own_time)], late_dusk, site)
      == [pinned_to]
  }
}

// Its spire is so thin that it hides the star for just this second.
fn site_that_hides(star: Coordinates, at: Instant) -> Site {
  azimuth = sky.star_direction(hanle().place, star, at).azimuth
  hanle_with_spire(Direction { azimuth, altitude: 60_000 }, half_width: 1)
}

test "a star that passes behind a spire within its minute is pinned to its second" {
  site = site_that_hides(sirius, midnight + each(0, 25, 49))
  expect pins_of([target_of(sirius, 60)], late_dusk, site) == ["00:00:50"]
}

test "in the minute of the Sun's noon, only a row with its own time is pinned to its second" {
  polar = Night { ..late_dusk, noon: midnight + 1 }
  site = site_where_regulus_clears(:ridge, midnight + 30)
  expect pins_of([target_of(regulus, 60)], polar, site) == ["none"]
  expect pins_of([target_of(regulus, 60, not_before: midnight + 20)], polar, site) == ["00:00:50"]
}

test "a pin to the second is withheld like any other, and the row doesn't get its minute instead" {
  site = site_that_hides(crossing, midnight + 181)
  expect from_dusk([crossing, never_up], site) == (["00:03:13"], [])
  expect from_dusk([crossing, dubhe], site) == (["none", "00:06:00"], [0])
}
