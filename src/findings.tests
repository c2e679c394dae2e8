import ./fixtures { castor, hamal, hanle, midnight, regulus, sirius, target_of, ten_hours }
import ./mount { Pointing }
import ./sky { Coordinates, Instant }
import ./visit { State, Target, observe }

// The findings for an hour's exposure, when the mount begins wound to 180 degrees.
fn findings(site: Site, star: Coordinates, at: Instant = midnight) -> List<Text> {
  from = State { at, pointing: Pointing { winding: 180_000, altitude: 40_000 } }
  describe(site, ten_hours, observe(site, ten_hours, from, target_of(star, 3600)))
}

test "each of the mount's limits is named" {
  var low = hanle(), slow = hanle(), stiff = hanle()
  low.mount.altitude.max = 88_000
  slow.mount.azimuth.speed = 100
  stiff.mount.azimuth = Axis { min: 0, max: 190_000, speed: 1000 }

  expect findings(low, castor)[0].ends_with("past the mount's limit of 88.0°.")
  expect findings(slow, castor)[0].ends_with("it moves faster than the mount can follow.")
  expect findings(stiff, each(sirius, hamal))[0].ends_with("would wind the cables past 190.0°.")
}

test "a lower limit is named when that's the one that's passed" {
  var site = hanle()
  site.mount.altitude.min = 45_000
  expect findings(site, sirius)[0].ends_with("past the mount's limit of 45.0°.")
}

test "a target that's reached at dawn is blocked" {
  expect findings(hanle(), regulus, ten_hours.dawn) == ["Blocked: dawn comes before it can start."]
}

test "a target that would set during the unwinding shows both causes" {
  expect findings(hanle(), hamal, midnight + 4800) == [
    "Would have to unwind: the short turn of +111.6° would have the cables past 270.0° by 01:21:57.",
    "Blocked at 01:24:14: it's at altitude 9.8°, behind the 10.0° skyline at azimuth 291.8°.",
    "Without that unwinding, it would start at 01:21:57 and get 68 s.",
  ]
}

test "a delay is only explained if it made a target late, or cost it some exposure" {
  from = State { at: midnight, pointing: hanle().mount.parked }
  target = target_of(regulus, 60)
  delay = Delay { turns: 2, last_turn: 6, start: midnight + 9, seconds: 60 }
  expect cost_of_delay(ten_hours, observe(hanle(), ten_hours, from, target), delay, "#7 M1") is none

  late = observe(hanle(), ten_hours, from, Target { ..target, start_by: midnight })
  expect cost_of_delay(ten_hours, late, delay, "#7 M1")
    == "Without the 2 unwindings up to #7 M1, it would start at 00:00:09 and still be 9 s late."
}

test "without its delay, a target that would start exactly at start_by is on time" {
  from = State { at: midnight, pointing: hanle().mount.parked }
  target = target_of(regulus, 60, start_by: midnight + 9)
  delay = Delay { turns: 1, last_turn: 6, start: midnight + 9, seconds: 60 }
  expect cost_of_delay(ten_hours, observe(hanle(), ten_hours, from, target), delay, "#7 M1")
    == "Without the unwinding for #7 M1, it would start at 00:00:09 and be on time."
}

type Bearing = Int where 0 <= it < 360
type Declination = Int where -30 <= it <= 90
type Seconds = Int where 1 <= it <= 600

test "a row that would have to unwind says just what a mount with longer cables gets" (
  right_ascension: Bearing,
  declination: Declination,
  seconds: Seconds,
  until_dawn: Seconds,
) {
  star = Coordinates { right_ascension: F64(right_ascension), declination: F64(declination) }
  target = target_of(star, seconds)
  pointing = Pointing { winding: each(-270_000, 270_000), altitude: 40_000 }
  from = State { at: ten_hours.dawn - until_dawn, pointing }
  sentences = describe(hanle(), ten_hours, observe(hanle(), ten_hours, from, target))

  var roomy = hanle()
  roomy.mount.azimuth = Axis { min: -900_000, max: 900_000, speed: 1000 }
  free = observe(roomy, ten_hours, from, target).exposure
  if sentences.any(sentence => sentence.starts_with("Would have")) and free.seconds() > 0 {
    start = ten_hours.clock(free.start)
    expect sentences[2..]
      == ["Without that unwinding, it would start at {start} and get {free.seconds()} s."]
  } else {
    expect not sentences.any(sentence => sentence.starts_with("Without"))
  }
}
