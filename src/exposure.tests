import ./fixtures {
  castor, dubhe, hamal, hanle, hanle_with_spire, midnight, regulus, sirius, ten_hours,
}

// Starts with the winding between -90 and 270 degrees, which the cables allow.
fn from_midnight(site: Site, star: Coordinates, seconds: Int) -> Exposure {
  seen = sky.star_direction(site.place, star, midnight)
  winding = (seen.azimuth + 90_000) % 360_000 - 90_000
  first = Pointing { winding, altitude: seen.altitude }
  expose(site, ten_hours.dawn, star, midnight, first, seconds)
}

test "a clear exposure is sampled at each second, including both ends" {
  exposure = from_midnight(hanle(), sirius, 600)
  expect (exposure.seconds(), exposure.path.size) == (600, 601)
  expect exposure.stop is none
}

test "a setting star is followed down to the skyline" {
  exposure = from_midnight(hanle(), hamal, 4 * 3600)
  stop = exposure.stop else panic("Hamal sets")
  expect stop.obstacle == :skyline
  expect stop.pointing.altitude <= 10_000 < exposure.path[exposure.seconds()].altitude
}

test "a thin spire interrupts an exposure whose ends are both clear" {
  site = hanle_with_spire(Direction { azimuth: 190_000, altitude: 80_000 }, half_width: 10)
  expect from_midnight(site, sirius, 3600).stop?.obstacle == :skyline
}

test "an exposure may end at dawn, and not a second later" {
  expect from_midnight(hanle(), regulus, 5 * 3600).stop is none
  too_long = from_midnight(hanle(), regulus, each(5 * 3600 + 1, Int.max_value()))
  expect too_long.seconds() == 5 * 3600
  expect too_long.stop?.obstacle == :dawn
}

test "tracking across north takes the winding below zero" {
  exposure = from_midnight(hanle(), dubhe, 5 * 3600)
  expect exposure.stop is none
  expect exposure.path[5 * 3600].winding < 0 < exposure.path[0].winding
}

test "tracking stops at the mount's limits" {
  var site = hanle()
  site.mount.azimuth.max = 190_000
  site.mount.altitude.min = 15_000
  site.mount.altitude.max = 88_000
  expect from_midnight(site, sirius, 3600).stop?.obstacle == :cable_limit
  expect from_midnight(site, each(hamal, castor), 4 * 3600).stop?.obstacle == :altitude_limit
}

test "near the zenith, a star can swing around faster than the mount" {
  var site = hanle()
  site.mount.azimuth.speed = 100
  expect from_midnight(site, castor, 3600).stop?.obstacle == :too_fast
}
