import ./fixtures { dubhe, hamal, hanle, midnight, regulus, sirius, ten_hours }
import ./schedule { follow }
import ./sky { Coordinates }
import ./visit { Target }

fn target(star: Coordinates, seconds: Int = 60) -> Target { Target { name: "x", star, seconds } }

// The third visit has to unwind, and `rest` come after it.
fn after_unwinding(rest: List<Target>) -> Schedule {
  first: List<Target> = [target(regulus), target(sirius), target(hamal)]
  follow(hanle(), ten_hours, midnight, first + rest)
}

fn delays_in(schedule: Schedule) -> Map<Int, Delay> { find(hanle(), ten_hours, schedule) }

test "later targets would start when they do on a mount with no cables" {
  actual = after_unwinding([target(dubhe), target(regulus)])
  targets = actual.visits.map(visit => visit.target)
  free = follow(without_cable_limits(hanle()), ten_hours, midnight, targets)
  delays = delays_in(actual)

  expect delays.keys() == [2, 3, 4]
  for index, delay in delays {
    start = free.visits[index].exposure.start
    expect delay == Delay { turns: 1, last_turn: 2, start, seconds: 60 }
  }

  expect delays_in(free).is_empty()
}

test "a wait absorbs the delay" {
  held = Target { ..target(dubhe), not_before: midnight + 3600 }
  expect delays_in(after_unwinding([held, target(regulus)])).keys() == [2]
}

test "a second unwinding adds to the first" {
  actual = after_unwinding([dubhe, regulus, sirius, hamal].map(star => target(star)))
  delays = delays_in(actual)
  expect (delays[6].turns, delays[6].last_turn) == (2, 6)

  once = actual.visits[5].exposure.start - delays[5].start
  expect actual.visits[6].exposure.start - delays[6].start > once + 100
}

test "a setting target loses the delay from its exposure, and passes none on" {
  actual = after_unwinding([target(hamal, 9000), target(dubhe)])
  delays = delays_in(actual)
  expect delays.keys() == [2, 3]
  expect delays[3].start + delays[3].seconds == actual.visits[3].end().at
}

test "a delay can cost a target its whole exposure" {
  until_dawn = after_unwinding([target(dubhe, 90_000)]).visits[3].exposure.seconds()
  actual = after_unwinding([target(dubhe, until_dawn), target(dubhe)])
  expect actual.visits[4].is_skipped()
  expect delays_in(actual)[4].seconds == 60
}

test "a delay that gives a target time to rise isn't blamed for what follows" {
  arcturus = Coordinates { right_ascension: 213.9153, declination: 19.1824 }
  var rise = midnight
  while sky.star_direction(hanle().place, arcturus, rise).altitude <= 10_000 { rise += 1 }

  until_rise = rise - after_unwinding([target(dubhe)]).visits[3].exposure.start
  actual = after_unwinding([target(dubhe, until_rise), target(arcturus, 3600), target(dubhe)])
  expect actual.is_as_planned()
  expect delays_in(actual).keys() == [2, 3]
}
