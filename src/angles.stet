// Angles are whole millidegrees, so that rotation adds up exactly however long the night is.

pub const degree = 1000
pub const right_angle = 90 * degree
pub const half_turn = 180 * degree
pub const full_turn = 360 * degree

// A compass bearing, which is 0 at north and grows through east.
pub type Azimuth = Int where 0 <= it < full_turn
pub type Altitude = Int where -right_angle <= it <= right_angle

pub data Direction { azimuth: Azimuth, altitude: Altitude }

// Rounds to the nearest millidegree.
pub fn from_degrees(degrees: F64) -> Int {
  (degrees * F64(degree)).round().to_int() else panic("an angle is finite, and of a modest size")
}

pub fn to_degrees(angle: Int) -> F64 { F64(angle) / F64(degree) }

// To a tenth of a degree.
pub fn text(angle: Int) -> Text {
  digits = to_degrees(angle).to_fixed(1)
  if digits == "-0.0" { "0.0°" } else { "{digits}°" }
}

// The shortest rotation that faces `azimuth`, for a mount that has wound `winding` from north.
// Clockwise is positive, and is the way that exactly half a turn goes.
pub fn shortest_turn(winding: Int, azimuth: Azimuth) -> Int {
  claim (winding + result).floor_mod(full_turn) == azimuth
  claim -half_turn < result <= half_turn

  clockwise = (azimuth - winding.floor_mod(full_turn)).floor_mod(full_turn)
  if clockwise > half_turn { clockwise - full_turn } else { clockwise }
}

// Of all the windings that face `azimuth`, the nearest to `winding`, or the clockwise one in a tie.
pub spec fn nearest_winding(winding: Int, azimuth: Int) -> Int {
  opaque

  claim -half_turn < result - winding <= half_turn and (result - azimuth) % full_turn == 0

  azimuth + (winding + half_turn - azimuth).floor_div(full_turn) * full_turn
}

test "the shortest turn crosses north, from any winding" {
  expect shortest_turn(350_000, 10_000) == 20_000
  expect shortest_turn(10_000, 350_000) == -20_000
  expect shortest_turn(-370_000, 10_000) == 20_000
  expect shortest_turn(270_000, 90_000) == 180_000
}

test "an angle that rounds to zero has no sign" {
  expect [-20, -60, 270_040].map(angle => text(angle)) == ["0.0°", "-0.1°", "270.0°"]
}
