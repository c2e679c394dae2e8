import random
import ./fixtures { half_hour, hanle, midnight, one_of, random_site, random_star, regulus }
import ./site { Site }
import ./sky { Coordinates }
import ./tracking { Tracker }
import ./visit { Visit, observe }

// The real visit, once the forecast has been found to agree with it.
fn compared(site: Site, course: Course, from: State, target: Target) -> Visit {
  var tracker = Tracker(site)
  visit = tracker.keep_tracking(half_hour, from, target) else observe(site, half_hour, from, target)
  is_good = visit.exposure.stop is none and visit.seconds_late() == 0
  expect good_end(site.mount, half_hour, course, from, target)
    == if is_good { some(visit.end()) } else { none }
  if is_good {
    expect course.stays_high(visit.exposure.start, visit.end().at)
      == visit.exposure.path.all(pointing => pointing.altitude >= 30_000)
  }

  visit
}

// Compares the visit, and then those that are a second to each side of being late or cut short.
fn compared_at_edges(site: Site, course: Course, from: State, target: Target) -> Visit {
  visit = compared(site, course, from, target)
  for step in [0, 1] {
    _ = compared(site, course, from, Target { ..target, start_by: visit.exposure.start - step })
    seconds = max(visit.exposure.seconds() + step, 1)
    _ = compared(site, course, from, Target { ..target, seconds })
  }

  visit
}

// Follows a few rows for two random stars, and returns the visits.
fn compare_night(seed: u64) -> List<Visit> {
  var rng = random.new(seed), visits = List<Visit>()
  site = random_site(edit rng)
  stars = [random_star(edit rng), random_star(edit rng)]
  courses = stars.map(star => Course(site, half_hour, star, half_hour.dusk))
  var from = State { at: midnight - 200 + rng.below(400), pointing: site.mount.parked }
  for _ in 0..6 {
    pick = rng.below(2)
    pause = one_of(edit rng, [0, 1, 2, rng.below(100), rng.below(900)])
    target = Target {
      name: "x",
      star: stars[pick],
      seconds: 1 + rng.below(one_of(edit rng, [3, 200, 1500])),
      not_before: if rng.below(3) == 0 { none } else { from.at + pause },
    }

    visit = compared_at_edges(site, courses[pick], from, target)
    from = visit.end()
    visits.push(visit)
  }

  visits
}

test "a forecast agrees with the real visit" (seed: u64) { _ = compare_night(seed) }

test "the random nights reach every kind of visit" {
  visits = List.filled_by(300, seed => compare_night(u64(seed))).flat_map(night => night)
  whole = visits.filter(visit => visit.exposure.stop is none)
  expect whole.any(visit => visit.is_tracked)
  expect whole.any(visit => visit.laps == 1) and whole.any(visit => visit.laps == -1)
  expect visits.any(visit => visit.is_tracked and visit.is_skipped())
  for obstacle in exposure.Obstacle.all {
    expect visits.any(visit => visit.is_interrupted() and visit.exposure.stop?.obstacle == obstacle)
  }
}

test "a star that comes right to the mount needs no settling" {
  var site = hanle()
  site.mount.settle_seconds = 600
  course = Course(site, half_hour, regulus, half_hour.dusk)
  from = State { at: half_hour.dusk, pointing: course.pointing(half_hour.dusk + 100, 0) }
  visit = compared(site, course, from, Target { name: "x", star: regulus, seconds: 60 })
  expect visit.exposure.start == half_hour.dusk + 100
}

test "they agree on the very seconds at which a star begins and ceases to outrun the mount" {
  var site = hanle()
  site.mount.azimuth.speed = 100
  star = Coordinates { right_ascension: 108.0, declination: 32.0 }
  course = Course(site, half_hour, star, half_hour.dusk)
  for phase in course.during(half_hour.dusk, half_hour.dawn) {
    for at in [phase.first, phase.last].filter(at => at <= half_hour.dawn) {
      from = State { at, pointing: course.pointing(at, 0) }
      target = Target { name: "x", star: star, seconds: 1 }
      _ = compared(site, course, from, target)
      _ = compared(
        site,
        course,
        State { ..from, star: star },
        Target { ..target, not_before: at + 2 },
      )
    }
  }

  expect course.pace > 1
}

test "an exposure of any length can be asked about" {
  site = hanle()
  course = Course(site, half_hour, regulus, half_hour.dusk)
  from = State { at: midnight, pointing: site.mount.parked }
  _ = compared(site, course, from, Target { name: "x", star: regulus, seconds: Int.max_value() })
}
