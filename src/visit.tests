import ./fixtures { dubhe, hamal, hanle, midnight, regulus, sirius, target_of, ten_hours }
import ./skyline { Skyline }

fn wound_to(degrees: Int) -> State {
  State { at: midnight, pointing: Pointing { winding: degrees * 1000, altitude: 40_000 } }
}

test "a turn crosses north the short way, and aims where the target will be" {
  visit = observe(hanle(), ten_hours, wound_to(-30), target_of(dubhe, 60))
  start = visit.exposure.start
  expect visit.unwinding is none
  expect visit.rotation() == 30_000 + sky.star_direction(hanle().place, dubhe, start).azimuth
  expect visit.turn_seconds == visit.rotation().ceil_div(1000) + 5
  expect (visit.wait_seconds, visit.end().at) == (0, midnight + visit.turn_seconds + 60)
}

test "the mount waits, and turns just in time for not_before" {
  held = target_of(regulus, 60, not_before: midnight + 1000)
  visit = observe(hanle(), ten_hours, wound_to(0), held)
  expect visit.exposure.start == midnight + 1000
  expect visit.wait_seconds > 0 and visit.wait_seconds + visit.turn_seconds == 1000
}

test "a target is late from the second after start_by" {
  late_by = each(-1, 0, 1)
  start = midnight + 1000
  timed = target_of(regulus, 60, not_before: start, start_by: start - late_by)
  expect observe(hanle(), ten_hours, wound_to(0), timed).seconds_late() == max(late_by, 0)
}

test "a turn that would overwind goes the long way" {
  visit = observe(hanle(), ten_hours, wound_to(260), target_of(hamal, 60))
  unwinding = visit.unwinding else panic("Hamal is past 270 degrees")
  expect 0 < unwinding.short_rotation < 30_000 and unwinding.overwound.pointing.winding > 270_000
  expect -360_000 < visit.rotation() < -330_000
  expect visit.exposure.stop is none
}

test "the mount unwinds first if tracking would overwind it later" {
  var site = hanle()
  site.mount.azimuth.max = 190_000
  expect observe(site, ten_hours, wound_to(180), target_of(sirius, 60)).unwinding is none

  long = observe(site, ten_hours, wound_to(180), target_of(sirius, 3600))
  expect long.unwinding is not none and long.exposure.stop is none
}

test "with no room to unwind, the cable limit interrupts or blocks" {
  var site = hanle()
  site.mount.azimuth.min = 0
  site.mount.azimuth.max = 190_000
  cut = observe(site, ten_hours, wound_to(180), target_of(sirius, 3600))
  expect cut.exposure.stop?.obstacle == :cable_limit and not cut.is_skipped()

  blocked = observe(site, ten_hours, wound_to(180), target_of(hamal, 60))
  expect blocked.exposure.stop?.obstacle == :cable_limit and blocked.is_skipped()
}

test "a hidden target costs no time and no rotation" {
  far_south = Coordinates { right_ascension: 0.0, declination: -80.0 }
  visit = observe(hanle(), ten_hours, wound_to(90), target_of(far_south, 60))
  expect visit.exposure.stop?.obstacle == :skyline
  expect visit.end() == wound_to(90)
}

test "a target that comes out from behind a peak during the unwinding is observed" {
  var site = hanle()
  edge = sky.star_direction(site.place, hamal, midnight + 120).azimuth
  site.skyline = Skyline([
    angles.Direction { azimuth: edge, altitude: 80_000 },
    angles.Direction { azimuth: edge + 1, altitude: 10_000 },
  ])

  expect observe(site, ten_hours, wound_to(-100), target_of(hamal, 60)).is_skipped()
  expect observe(site, ten_hours, wound_to(260), target_of(hamal, 60)).exposure.stop is none
}

test "a turn that can't end before dawn isn't begun" {
  from = State { ..wound_to(0), at: ten_hours.dawn - 10 }
  visit = observe(hanle(), ten_hours, from, target_of(regulus, 60))
  expect visit.exposure.stop?.obstacle == :dawn
  expect visit.end() == from
}

test "chasing a target that's coming closer isn't counted as a wait" {
  var site = hanle()
  site.mount.azimuth.speed = 10
  for degrees in 190..200 {
    visit = observe(site, ten_hours, wound_to(degrees), target_of(sirius, 1))
    expect visit.wait_seconds == 0 and not visit.is_skipped()
  }
}

type Limit = Int where 0 <= it <= 400
type Bearing = Int where 0 <= it < 360
type Declination = Int where -30 <= it <= 90

test "when the short way overwinds, no other way beats the one that's chosen" (
  low: Limit,
  high: Limit,
  starts_high: Bool,
  right_ascension: Bearing,
  declination: Declination,
) {
  var site = hanle()
  site.mount.azimuth.min = -low * 1000
  site.mount.azimuth.max = high * 1000
  from = wound_to(if starts_high { high } else { -low })
  star = Coordinates { right_ascension: F64(right_ascension), declination: F64(declination) }
  wanted = target_of(star, 600)

  chosen = observe(site, ten_hours, from, wanted)
  short = attempt(site, ten_hours, from, wanted, 0)
  if short.overwound(site) is none {
    expect chosen == short
    return
  }

  for laps in -4..=4 {
    expect attempt(site, ten_hours, from, wanted, laps).exposure.seconds()
      <= chosen.exposure.seconds()
  }
}
