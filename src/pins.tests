import ./fixtures { half_hour, hanle, midnight, regulus, sirius }
import ./sky { Coordinates }
import ./visit { Target }

fn row(star: Coordinates, seconds: Int, not_before: Instant? = none) -> Target {
  Target { name: "x", star, seconds, not_before }
}

// Each row's `not_before`, once the list has been repaired and pinned.
fn pins_of(targets: [Target], night: Night = half_hour) -> List<Text> {
  repaired = repair.plan(hanle(), night, midnight - 600, targets)
  pin(hanle(), night, midnight - 600, repaired)
    .map(entry => entry.target.not_before.map(at => night.clock(at)) else "none")
}

test "each row gets its start's minute, even if that's shared or before dusk" {
  expect pins_of([row(sirius, 52), row(sirius, 1), row(sirius, 125), row(sirius, 5, midnight + 10)])
    == ["00:00:00", "00:00:00", "00:01:00", "00:03:00"]
  expect pins_of([]).is_empty()
}

test "a not_before that's later in the minute is never made earlier" {
  series = [
    row(regulus, 60, midnight + 65),
    row(regulus, 60, midnight + 121),
    row(regulus, 60, midnight + 179),
  ]
  expect pins_of(series) == ["00:01:05", "00:02:01", "00:03:00"]
}

test "a minute that begins before the Sun's noon isn't used" {
  rows = [row(sirius, 60), row(sirius, 60)]
  expect pins_of(rows, Night { ..half_hour, noon: midnight + 1 }) == ["none", "00:01:00"]
  expect pins_of(rows, Night { ..half_hour, noon: midnight }) == ["00:00:00", "00:01:00"]
}
