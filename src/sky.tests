// The numbered examples are the worked ones in Meeus's Astronomical Algorithms.
import time

const hanle = Place { latitude: 32.7794, longitude: 78.9642 }

fn utc(text: Str) -> Instant {
  (time.parse(text) else panic("that's a timestamp")).seconds()
}

test "sidereal time matches examples 12.a and 12.b" {
  expect sidereal_time(utc("1987-04-10T00:00:00Z")).is_near(197.693195, 0.00001)
  expect sidereal_time(utc("1987-04-10T19:21:00Z")).is_near(128.737873, 0.00001)
}

test "Venus stands over Washington as in example 13.b" {
  washington = Place { latitude: 38.921389, longitude: -77.065556 }
  venus = Coordinates { right_ascension: 347.319338, declination: -6.719892 }
  seen = direction(washington, venus, utc("1987-04-10T19:21:00Z"))

  // The book includes nutation, which is a millidegree on that day.
  expect (seen.azimuth - 248_034).abs() <= 2
  expect (seen.altitude - 15_125).abs() <= 2
}

test "Theta Persei precesses as in example 21.b" {
  star = Coordinates { right_ascension: 41.054063, declination: 49.227750 }
  moved = precess(star, utc("2028-11-13T04:33:36Z"))
  expect moved.right_ascension.is_near(41.547214, 0.00001)
  expect moved.declination.is_near(49.348483, 0.00001)
}

test "the Sun is within 0.01 degrees of example 25.a" {
  found = sun(utc("1992-10-13T00:00:00Z"))
  expect found.right_ascension.is_near(198.38083, 0.01)
  expect found.declination.is_near(-7.78507, 0.01)
}

test "the pole stands due north, as high as the latitude" (at: u32) {
  pole = Coordinates { right_ascension: 0.0, declination: 90.0 }
  expect direction(hanle, pole, at) == Direction { azimuth: 0, altitude: 32_779 }
}

test "a star can stand exactly overhead" (at: u32) {
  right_ascension = sidereal_time(at) + hanle.longitude
  overhead = Coordinates { right_ascension, declination: hanle.latitude }
  expect direction(hanle, overhead, at).altitude == 90_000
}
