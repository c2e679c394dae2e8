const mount = Mount {
  azimuth: Axis { min: -270_000, max: 270_000, speed: 2000 },
  altitude: Axis { min: 10_000, max: 88_000, speed: 500 },
  settle_seconds: 5,
  parked: Pointing { winding: 0, altitude: 80_000 },
}

test "a turn takes as long as its slower axis, rounded up, and then settles" {
  expect mount.seconds_to_turn(mount.parked, Pointing { winding: -90_001, altitude: 70_000 }) == 51
  expect mount.seconds_to_turn(mount.parked, Pointing { winding: 10_000, altitude: 30_000 }) == 105
  expect mount.seconds_to_turn(mount.parked, mount.parked) == 0
}

test "unwinding a full turn takes time, though it ends facing the same way" {
  wound = Pointing { winding: 200_000, altitude: 45_000 }
  unwound = Pointing { winding: -160_000, altitude: 45_000 }
  expect wound.azimuth() == unwound.azimuth()
  expect mount.seconds_to_turn(wound, unwound) == 185
}

test "going twice around the compass winds the cables twice" {
  var pointing = mount.parked
  for azimuth in [120_000, 240_000, 0, 120_000, 240_000, 0] {
    pointing = pointing.toward(Direction { azimuth, altitude: 45_000 })
  }

  expect pointing.winding == 720_000
}
