import ./angles { Direction }
import ./fixtures { dubhe, hamal, hanle, midnight, regulus, sirius, target_of, ten_hours }
import ./sky { Coordinates }
import ./skyline { Skyline }

test "going around the sky winds the cables until they have to unwind" {
  targets = [dubhe, regulus, sirius, hamal, dubhe].map(star => target_of(star, 60))
  schedule = follow(hanle(), ten_hours, midnight, targets)
  expect schedule.visits.map(visit => visit.unwinding is not none)
    == [false, false, false, true, false]
  expect schedule.totals().exposing == 300
  expect schedule.is_as_planned()
}

test "an empty list takes no time" {
  expect follow(hanle(), ten_hours, midnight, []).totals()
    == Totals { exposing: 0, turning: 0, waiting: 0, elapsed: 0 }
}

test "a night that starts before dusk waits for it" {
  first = Target { name: "Hamal", star: hamal, seconds: 60 }
  schedule = follow(hanle(), ten_hours, ten_hours.dusk - 3600, [first])
  expect schedule.visits[0].exposure.start == ten_hours.dusk
  expect schedule.totals().elapsed == 3660
}

type Hour = Int where 0 <= it < 24
type Declination = Int where -40 <= it <= 90
type Minutes = Int where 1 <= it <= 40
type Limit = Int where 100 <= it <= 400
data Row { hour: Hour, declination: Declination, minutes: Minutes, held_minutes: Minutes? }

// The model's ridge climbs from 5 degrees in the north to 35 in the south.
fn is_over_ridge(seen: Direction) -> Bool {
  6 * (seen.altitude - 5000) > 180_000 - (seen.azimuth - 180_000).abs()
}

// Follows a star by counting its crossings of north, and returns the winding at each second until
// something is in the way. The mount tracks at up to a degree a second, and down to 5 degrees. For
// the first `wait` seconds the shutter is shut.
fn model_windings(
  target: Target,
  start: Instant,
  wait: Int,
  first_lap: Int,
  limit: Limit,
) -> List<Int> {
  place = hanle().place
  var windings = List<Int>(), lap = first_lap
  var azimuth = sky.star_direction(place, target.star, start).azimuth
  for at in start..=min(start + wait + target.seconds, ten_hours.dawn) {
    seen = sky.star_direction(place, target.star, at)
    if azimuth > 270_000 and seen.azimuth < 90_000 { lap += 1 }
    if azimuth < 90_000 and seen.azimuth > 270_000 { lap -= 1 }
    azimuth = seen.azimuth

    winding = lap * 360_000 + azimuth
    if at >= start + wait and not is_over_ridge(seen) { break }
    if seen.altitude < 5000 or winding.abs() > limit * 1000 { break }
    if windings.last() is some(last) and (winding - last).abs() > 1000 { break }
    windings.push(winding)
  }

  windings
}

test "the last hour of a night replays the same in a plain model" (rows: List<Row>, limit: Limit) {
  var site = hanle()
  site.mount.azimuth.min = -limit * 1000
  site.mount.azimuth.max = limit * 1000
  site.skyline = Skyline([
    Direction { azimuth: 0, altitude: 5000 },
    Direction { azimuth: 180_000, altitude: 35_000 },
  ])
  start = ten_hours.dawn - 3600
  targets = rows.map(row => Target {
    name: "x",
    star: Coordinates { right_ascension: F64(row.hour * 15), declination: F64(row.declination) },
    seconds: row.minutes * 60,
    not_before: row.held_minutes.map(minutes => start + minutes * 60),
  })

  schedule = follow(site, ten_hours, start, targets)
  var clock = start, winding = 0
  for visit in schedule.visits {
    if visit.is_skipped() { continue }
    tracked = if visit.is_tracked { visit.wait_seconds } else { 0 }
    if not visit.is_tracked {
      clock += visit.wait_seconds + visit.turn_seconds
      winding += visit.rotation()
      expect visit.rotation().abs() <= visit.turn_seconds * 1000
    }

    windings = model_windings(visit.target, clock, tracked, winding.floor_div(360_000), limit)
    expect windings[0] == winding
    expect visit.exposure.path.map(pointing => pointing.winding) == windings[tracked..]
    clock += windings.size - 1
    winding = windings[windings.size - 1]
  }

  expect (schedule.end.at, schedule.end.pointing.winding) == (clock, winding)
}

type Seconds = Int where 1 <= it <= 120
data Frame { pause: Seconds, seconds: Seconds }

test "if one long exposure would be whole, so is any series cut from it, on time and in place" (
  hour: Hour,
  declination: Declination,
  frames: List<Frame>,
) {
  star = Coordinates { right_ascension: F64(hour * 15), declination: F64(declination) }
  first = target_of(star, 1, not_before: midnight)
  var series: List<Target> = [first], end = midnight + 1
  for frame in frames {
    start = end + frame.pause
    series.push(Target { ..first, seconds: frame.seconds, not_before: start, start_by: start })
    end = start + frame.seconds
  }

  whole = follow(hanle(), ten_hours, ten_hours.dusk, [Target { ..first, seconds: end - midnight }])
  long = whole.visits[0]
  if long.exposure.stop is not none or long.unwinds() { return }

  schedule = follow(hanle(), ten_hours, ten_hours.dusk, series)
  expect schedule.is_as_planned() and schedule.totals().turning == long.turn_seconds
  for visit in schedule.visits {
    offset = visit.exposure.start - midnight
    expect visit.exposure.path == long.exposure.path[offset..offset + visit.target.seconds + 1]
  }
}
