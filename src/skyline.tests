fn at(azimuth: Int, altitude: Int) -> Direction {
  Direction { azimuth: azimuth * 1000, altitude: altitude * 1000 }
}

test "the ridge runs straight between points in any order, and across north" {
  skyline = Skyline([at(350, 10), at(180, 5), at(10, 30)])
  expect skyline.height(10_000) == 30_000
  expect skyline.height(95_000) == 17_500
  expect skyline.height(355_000) == 15_000
  expect skyline.height(0) == 20_000
}

test "a target on the ridge is hidden, and one just above it isn't" {
  skyline = Skyline([at(0, 10), at(90, 20)])
  expect skyline.hides(at(45, 15))
  expect not skyline.hides(Direction { azimuth: 45_000, altitude: 15_001 })
}

test "one point makes a level skyline" (point: Direction, azimuth: Azimuth) {
  expect Skyline([point]).height(azimuth) == point.altitude
}

test "a survey that's empty or contradicts itself is refused" {
  expect Skyline([]) fails :empty
  expect Skyline([at(5, 10), at(90, 1), at(5, 11)]) fails :two_heights(5000)
  expect Skyline([at(5, 10), at(90, 1), at(5, 10)]).height(5000) == 10_000
}

test "the ridge passes through every surveyed point" (heights: Map<Azimuth, Altitude>) {
  survey = heights.map((azimuth, altitude) => Direction { azimuth, altitude })
  for point in survey {
    expect Skyline(survey).height(point.azimuth) == point.altitude
  }
}
