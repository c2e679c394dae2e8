import random
import ./fixtures {
  half_hour, hanle, midnight, one_of, random_site, random_star, regulus, target_of, ten_hours,
}
import ./mount { Pointing }
import ./night { Night }
import ./site { Site }
import ./sky { Coordinates }
import ./tracking { Tracker }
import ./visit { Visit, observe }

// The real visit, once the forecast has been found to agree with it.
fn compared(site: Site, night: Night, course: Course, from: State, target: Target) -> Visit {
  var tracker = Tracker(site)
  visit = tracker.keep_tracking(night, from, target) else observe(site, night, from, target)
  is_good = visit.exposure.stop is none and visit.seconds_late() == 0
  expect good_end(site.mount, night, course, from, target)
    == if is_good { some(visit.end()) } else { none }
  if is_good {
    expect course.stays_high(visit.exposure.start, visit.end().at)
      == visit.exposure.path.all(pointing => pointing.altitude >= 30_000)
  }

  visit
}

// Compares the visit, and then those that are a second to each side of being late or cut short.
fn compared_at_edges(
  site: Site,
  night: Night,
  course: Course,
  from: State,
  target: Target,
) -> Visit {
  visit = compared(site, night, course, from, target)
  for step in [0, 1] {
    _ = compared(site, night, course, from, Target {
      ..target,
      start_by: visit.exposure.start - step,
    })

    seconds = max(visit.exposure.seconds() + step, 1)
    _ = compared(site, night, course, from, Target { ..target, seconds })
  }

  visit
}

// Follows a few rows for two random stars, and returns the visits.
fn compare_night(seed: u64) -> List<Visit> {
  var rng = random.new(seed), visits = List<Visit>()
  site = random_site(edit rng)
  stars = [random_star(edit rng), random_star(edit rng)]
  courses = stars.map(star => Course(site, half_hour, star, half_hour.dusk))
  var from = State { at: midnight - 200 + rng.below(400), pointing: site.mount.parked }
  for _ in 0..6 {
    pick = rng.below(2)
    pause = one_of(edit rng, [0, 1, 2, rng.below(100), rng.below(900)])
    target = Target {
      name: "x",
      star: stars[pick],
      seconds: 1 + rng.below(one_of(edit rng, [3, 200, 1500])),
      not_before: if rng.below(3) == 0 { none } else { from.at + pause },
    }

    visit = compared_at_edges(site, half_hour, courses[pick], from, target)
    from = visit.end()
    visits.push(visit)
  }

  visits
}

test "a forecast agrees with the real visit" (seed: u64) { _ = compare_night(seed) }

test "they agree over a whole night, at any latitude, and for exposures of hours" (seed: u64) {
  var rng = random.new(seed)
  var site = random_site(edit rng)
  site.place.latitude = one_of(edit rng, [90.0, -90.0, 0.0, 180.0 * rng.float() - 90.0])
  declination = one_of(edit rng, [site.place.latitude, 180.0 * rng.float() - 90.0])
  star = Coordinates { right_ascension: 360.0 * rng.float(), declination }
  course = Course(site, ten_hours, star, ten_hours.dusk)
  var from = State { at: ten_hours.dusk, pointing: site.mount.parked }
  for _ in 0..3 {
    seconds = 1 + rng.below(one_of(edit rng, [100, 20_000]))
    target = target_of(star, seconds, not_before: from.at + rng.below(15_000))
    from = compared_at_edges(site, ten_hours, course, from, target).end()
  }
}

test "both go as far as a second lap, if the first is past the cables too" {
  var site = hanle()
  site.mount.azimuth.min = -700_000
  site.mount.azimuth.max = 300_000
  course = Course(site, half_hour, regulus, half_hour.dusk)

  // No real mount is parked so far past its limit, but both have to try the same ways.
  from = State { at: midnight, pointing: Pointing { winding: 820_000, altitude: 40_000 } }
  target = target_of(regulus, 60)
  expect compared(site, half_hour, course, from, target).laps == -2
}

test "the random nights reach every kind of visit" {
  visits = List.filled_by(300, seed => compare_night(u64(seed))).flat_map(night => night)
  whole = visits.filter(visit => visit.exposure.stop is none)
  expect whole.any(visit => visit.is_tracked)
  expect whole.any(visit => visit.laps == 1) and whole.any(visit => visit.laps == -1)
  expect visits.any(visit => visit.is_tracked and visit.is_skipped())
  for obstacle in exposure.Obstacle.all {
    expect visits.any(visit => visit.is_interrupted() and visit.exposure.stop?.obstacle == obstacle)
  }
}

test "a star that comes right to the mount needs no settling" {
  var site = hanle()
  site.mount.settle_seconds = 600
  course = Course(site, half_hour, regulus, half_hour.dusk)
  from = State { at: half_hour.dusk, pointing: course.pointing(half_hour.dusk + 100, 0) }
  visit = compared(site, half_hour, course, from, target_of(regulus, 60))
  expect visit.exposure.start == half_hour.dusk + 100
}

test "they agree on the very seconds at which a star begins and ceases to outrun the mount" {
  var site = hanle()
  site.mount.azimuth.speed = 100
  star = Coordinates { right_ascension: 108.0, declination: 32.0 }
  course = Course(site, half_hour, star, half_hour.dusk)
  for phase in course.during(half_hour.dusk, half_hour.dawn) {
    for at in [phase.first, phase.last].filter(at => at <= half_hour.dawn) {
      from = State { at, pointing: course.pointing(at, 0) }
      target = target_of(star, 1)
      _ = compared(site, half_hour, course, from, target)
      _ = compared(
        site,
        half_hour,
        course,
        State { ..from, star: star },
        Target { ..target, not_before: at + 2 },
      )
    }
  }

  expect course.pace > 1
}

test "an exposure of any length can be asked about" {
  site = hanle()
  course = Course(site, half_hour, regulus, half_hour.dusk)
  from = State { at: midnight, pointing: site.mount.parked }
  _ = compared(site, half_hour, course, from, target_of(regulus, Int.max_value()))
}
