import random
import ./fixtures { dubhe, hamal, hanle, midnight, regulus, sirius, target_of, ten_hours }
import ./mount
import ./schedule { follow }
import ./sky { Coordinates, Instant }
import ./skyline { Skyline }
import ./visit { Target }

// The third visit has to unwind, and `rest` come after it.
fn after_unwinding(rest: List<Target>) -> Schedule {
  first: List<Target> = [target_of(regulus), target_of(sirius), target_of(hamal)]
  follow(hanle(), ten_hours, midnight, first + rest)
}

fn delays_in(schedule: Schedule) -> Map<Int, Delay> { find(hanle(), ten_hours, schedule) }

test "later targets would start when they do on a mount with no cables" {
  actual = after_unwinding([target_of(dubhe), target_of(regulus)])
  targets = actual.visits.map(visit => visit.target)
  free = follow(without_cable_limits(hanle()), ten_hours, midnight, targets)
  delays = delays_in(actual)

  expect delays.keys() == [2, 3, 4]
  for index, delay in delays {
    start = free.visits[index].exposure.start
    expect delay == Delay { turns: 1, last_turn: 2, start, seconds: 60 }
  }

  expect delays_in(free).is_empty()
}

test "a wait absorbs the delay" {
  held = target_of(dubhe, not_before: midnight + 3600)
  expect delays_in(after_unwinding([held, target_of(regulus)])).keys() == [2]
}

test "a second unwinding adds to the first" {
  actual = after_unwinding([dubhe, regulus, sirius, hamal].map(star => target_of(star)))
  delays = delays_in(actual)
  expect (delays[6].turns, delays[6].last_turn) == (2, 6)

  once = actual.visits[5].exposure.start - delays[5].start
  expect actual.visits[6].exposure.start - delays[6].start > once + 100
}

test "a setting target loses the delay from its exposure, and passes none on" {
  actual = after_unwinding([target_of(hamal, 9000), target_of(dubhe)])
  delays = delays_in(actual)
  expect delays.keys() == [2, 3]
  expect delays[3].start + delays[3].seconds == actual.visits[3].end().at
}

test "a delay can cost a target its whole exposure" {
  until_dawn = after_unwinding([target_of(dubhe, 90_000)]).visits[3].exposure.seconds()
  actual = after_unwinding([target_of(dubhe, until_dawn), target_of(dubhe)])
  expect actual.visits[4].is_skipped()
  expect delays_in(actual)[4].seconds == 60
}

const arcturus = Coordinates { right_ascension: 213.9153, declination: 19.1824 }

// The first second after midnight at which the star comes out from behind the skyline, or goes in.
fn crosses_skyline(star: Coordinates) -> Instant {
  site = hanle()
  is_up = sky.star_direction(site.place, star, midnight).altitude > 10_000
  var at = midnight
  while (sky.star_direction(site.place, star, at).altitude > 10_000) == is_up { at += 1 }
  at
}

test "a delay that gives a target time to rise isn't blamed for what follows" {
  start = after_unwinding([target_of(dubhe)]).visits[3].exposure.start
  filler = target_of(dubhe, crosses_skyline(arcturus) - start)
  actual = after_unwinding([filler, target_of(arcturus, 3600), target_of(dubhe)])
  expect actual.is_as_planned()
  expect delays_in(actual).keys() == [2, 3]
}

test "an unwinding is blamed even if its target only rose in time because of an earlier one" {
  start = after_unwinding([target_of(sirius)]).visits[3].exposure.start
  filler = target_of(sirius, crosses_skyline(arcturus) - start - 100)
  actual = after_unwinding([filler, target_of(arcturus), target_of(regulus)])
  expect actual.visits[4].unwinds()

  delays = delays_in(actual)
  expect delays.keys() == [2, 3, 4, 5]
  for offset, free in without_cables_from(4, hanle(), actual).visits {
    expect delays[4 + offset]
      == Delay { turns: 1, last_turn: 4, start: free.exposure.start, seconds: 60 }
  }
}

test "exposure that the cable limit would have cut anyway isn't blamed on the unwinding" {
  var site = hanle()
  site.mount.azimuth.max = 380_000
  site.mount.parked = mount.Pointing { winding: 370_000, altitude: 40_000 }
  site.mount.azimuth.min = 20_000

  actual = follow(site, ten_hours, midnight, [target_of(dubhe, 4 * 3600)])
  cut = actual.visits[0]
  expect cut.unwinds() and cut.exposure.stop?.obstacle == :cable_limit
  delay = find(site, ten_hours, actual)[0]
  expect delay.start < cut.exposure.start and delay.start + delay.seconds == cut.end().at
}

test "every target that a delay pushes past dawn is blamed on it, however far around the sky" {
  var site = hanle()
  site.mount.azimuth.min = -200_000
  site.mount.azimuth.max = 200_000
  site.mount.parked = mount.Pointing { winding: 195_000, altitude: 40_000 }
  southwest = Coordinates { right_ascension: 155.0, declination: -15.0 }
  northwest = Coordinates { right_ascension: 120.0, declination: 40.0 }
  northeast = Coordinates { right_ascension: 230.0, declination: 58.0 }
  targets = [southwest, northwest, northeast, northeast].map(star => target_of(star, 30))

  actual = follow(site, ten_hours, ten_hours.dawn - 400, targets)
  expect actual.visits[0].unwinds() and actual.visits[1..].all(visit => visit.is_skipped())
  expect find(site, ten_hours, actual).values().map(delay => delay.seconds) == [30, 30, 30, 30]
}

test "a delay that blocks one target is still blamed for making the next one late" {
  elnath = Coordinates { right_ascension: 81.5730, declination: 28.6075 }
  start = after_unwinding([target_of(dubhe)]).visits[3].exposure.start
  filler = target_of(dubhe, crosses_skyline(hamal) - start - 60)
  actual = after_unwinding([filler, target_of(hamal, 600), target_of(elnath)])
  expect actual.visits[4].is_skipped()

  free = without_cables_from(2, hanle(), actual).visits[3].exposure
  expect free.start < actual.visits[5].exposure.start
  expect delays_in(actual).get(5)
    == Delay { turns: 1, last_turn: 2, start: free.start, seconds: 60 }
}

test "a series that a delay pushes past dawn is blamed on it to the last exposure that would fit" {
  start = after_unwinding([target_of(dubhe)]).visits[3].exposure.start
  filler = target_of(dubhe, ten_hours.dawn - start - 100)
  actual = after_unwinding([filler] + List.filled(6, target_of(arcturus, 30)))
  expect actual.visits[4..].all(visit => visit.is_skipped())

  free = without_cables_from(2, hanle(), actual).visits[2..].map(visit => visit.exposure.seconds())
  delays = delays_in(actual)
  expect List.filled_by(6, i => delays.get(4 + i)?.seconds else 0) == free
}

// Exposures of a minute, timed 65 s apart.
fn series(star: Coordinates, first: Instant, count: Size) -> List<Target> {
  List.filled_by(count, i => target_of(star, not_before: first + 65 * i))
}

test "the quicker night tracks through the waits that the real one is too late for" {
  first = after_unwinding([target_of(dubhe)]).visits[3].exposure.start - 30
  delays = delays_in(after_unwinding(series(dubhe, first, 10)))
  expect delays.keys() == [2, 3, 4, 5, 6, 7, 8]
  for i in 0..6 { expect delays[3 + i].start == first + 65 * i }
}

test "the quicker night doesn't track into an exposure that would overwind, but turns at once" {
  var site = hanle()
  site.mount.parked = mount.Pointing { winding: 180_000, altitude: 40_000 }
  site.mount.azimuth.max = sky.star_direction(site.place, sirius, midnight + 100).azimuth
  actual = follow(site, ten_hours, ten_hours.dusk, series(sirius, midnight, 4))
  expect actual.visits.map(visit => visit.unwinds()) == [false, true, false, false]

  // The short turn and its settling take 6 s, and then the series catches up.
  expect find(site, ten_hours, actual).values().map(delay => delay.start - midnight)
    == [66, 130, 195]
}

// The mount is quick and its cables are short, so that a night has many unwindings. Half of these
// sites are ringed by masts, so that a few minutes often decide whether a target is hidden.
fn random_unwinding_site(edit rng: random.Rng) -> Site {
  var site = hanle()
  site.mount.azimuth.min = -rng.between(150_000, 300_000)
  site.mount.azimuth.max = rng.between(150_000, 300_000)
  site.mount.azimuth.speed = rng.between(1000, 4000)
  if rng.chance(0.5) {
    site.skyline = Skyline(List.filled_by(720, i => angles.Direction {
      azimuth: 500 * i,
      altitude: if i % 4 == 0 { 89_000 } else { 10_000 },
    }))
  }

  site
}

// Short exposures all over the sky, with some that repeat and a few that wait, in the last two
// hours of the night.
fn random_night(site: Site, edit rng: random.Rng) -> Schedule {
  start = ten_hours.dawn - rng.between(1000, 7200)
  var targets = List<Target>()
  for i in 0..40 {
    star = if targets.last() is some(last) and rng.chance(0.3) {
      last.star
    } else {
      Coordinates {
        right_ascension: 60.0 + 200.0 * rng.float(),
        declination: -30.0 + 115.0 * rng.float(),
      }
    }

    not_before: Instant? = if rng.chance(0.1) { start + 200 * i + rng.below(600) } else { none }
    targets.push(target_of(star, rng.between(1, 200), not_before: not_before))
  }

  follow(site, ten_hours, start, targets)
}

// The same list, with each repeat of a star held until about the time when it was reached.
fn with_timed_repeats(site: Site, untimed: Schedule, edit rng: random.Rng) -> Schedule {
  var targets = untimed.visits.map(visit => visit.target)
  for i in 1..targets.size {
    if targets[i].star != targets[i - 1].star { continue }
    targets[i].not_before = untimed.visits[i].from.at + rng.between(-100, 10)
  }

  follow(site, ten_hours, untimed.start.at, targets)
}

// Parks a mount that has no cables where the real one stood before the visit at `first`, and gives
// it the rest of the list.
fn without_cables_from(first: Int, take site: Site, actual: Schedule) -> Schedule {
  from = actual.visits[first].from
  site.mount.azimuth.min = -1_000_000_000
  site.mount.azimuth.max = 1_000_000_000
  site.mount.parked = from.pointing
  follow(site, ten_hours, from.at, actual.visits[first..].map(visit => visit.target))
}

// It's ahead, in being ready for the target or in reaching it, and that gets it a better exposure.
fn beats(visit: Visit, other: Visit) -> Bool {
  (visit.from.at < other.from.at or visit.exposure.start < other.exposure.start)
    and worth(visit) > worth(other)
}

// Longer is better, and then sooner.
fn worth(visit: Visit) -> (Int, Int) {
  if visit.is_skipped() { (0, 0) } else { (visit.exposure.seconds(), -visit.exposure.start) }
}

// Compares the visits from the unwinding at `first` with a mount that never unwinds, for as long as
// that one does better at each target. Returns the index after those, or none if it's no guide to
// the rest, because it has gone where the cables would have stopped it even after the real mount's
// unwindings.
fn expect_delays_from(first: Int, site: Site, actual: Schedule, delays: Map<Int, Delay>) -> Int? {
  var turns = 0, last_turn = first, laps = 0
  for offset, free in without_cables_from(first, site, actual).visits {
    index = first + offset
    real = actual.visits[index]
    var from = copy free.from  // This is on the lap that the real mount has unwound to.
    from.pointing.winding += laps * 360_000
    var tracker = Tracker(site)
    if free.is_tracked and tracker.keep_tracking(ten_hours, from, real.target) is none {
      return none
    }

    if real.unwinds() {
      alone = observe(without_cable_limits(site), ten_hours, real.from, real.target)
      if index > first and not beats(free, alone) { return index }
      turns += 1
      last_turn = index
      apart = real.end().pointing.winding - free.end().pointing.winding
      laps = (apart + 180_000).floor_div(360_000)
    }

    windings = free.exposure.path.map(pointing => pointing.winding + laps * 360_000)
    if not windings.all(winding => site.mount.azimuth.allows(winding)) { return none }

    // A target that's hidden the short way has no path, but cables may send a mount the long way.
    if free.is_skipped() and not real.unwinds() {
      if observe(site, ten_hours, from, real.target).unwinds() { return none }
    }

    if beats(free, real) {
      (start, seconds) = (free.exposure.start, free.exposure.seconds())
      expect delays.get(index) == Delay { turns, last_turn, start, seconds }
    } else {
      expect not delays.has(index)
      if not (free.is_skipped() and real.is_skipped()) { return index + 1 }
    }
  }

  actual.visits.size
}

fn expect_delays_in_random_night(seed: u64) {
  var rng = random.new(seed)
  site = random_unwinding_site(edit rng)
  untimed = random_night(site, edit rng)
  expect_delays_in(site, untimed)
  expect_delays_in(site, with_timed_repeats(site, untimed, edit rng))
}

fn expect_delays_in(site: Site, actual: Schedule) {
  delays = find(site, ten_hours, actual)

  var index = 0
  while index < actual.visits.size {
    if actual.visits[index].unwinds() {
      index = expect_delays_from(index, site, actual, delays) else return
    } else {
      expect not delays.has(index)
      index += 1
    }
  }
}

test "each delay in a random night is what a mount with no cables gains" (seed: u64) {
  expect_delays_in_random_night(seed)
}

test "a mount with no cables is no guide once the quicker night unwinds to a target behind a mast" {
  expect_delays_in_random_night(10_465)
}

test "whatever came before it, an unwinding is blamed for at least its own turn" (seed: u64) {
  var rng = random.new(seed)
  site = random_unwinding_site(edit rng)
  actual = random_night(site, edit rng)
  delays = find(site, ten_hours, actual)

  for index, real in actual.visits {
    if not real.unwinds() { continue }
    free = observe(without_cable_limits(site), ten_hours, real.from, real.target).exposure
    if free.start >= real.exposure.start or free.seconds() < real.exposure.seconds() { continue }

    expect delays.has(index)
    expect delays[index].start <= free.start or delays[index].seconds > real.exposure.seconds()
  }
}
