// Where the stars and the Sun stand, as seen from a place on Earth.
//
// The formulas are from Jean Meeus, Astronomical Algorithms, 2nd edition. They leave out
// refraction, and effects such as nutation and aberration that come to about 0.01 degrees.
import ./angles { Direction }

// Whole seconds since 1970 began in UTC.
pub type Instant = Int

// In degrees, with north and east positive.
pub data Place { latitude: F64, longitude: F64 }

// A position among the stars, in degrees.
pub data Coordinates { right_ascension: F64, declination: F64 }

// One value can be read a little differently from hours and from degrees. This many degrees is ten
// times that rounding, and far below the last digit of any catalog.
const rounding = 1e-12

pub fn Coordinates.is_same_as(self, other: Coordinates) -> Bool {
  (@right_ascension - other.right_ascension).abs() < rounding
    and (@declination - other.declination).abs() < rounding
}

const j2000: Instant = 946_728_000  // This is noon on 1 January 2000.
const days_per_century = 36_525.0

// Where a star with these J2000 catalog coordinates stands.
pub fn star_direction(place: Place, star: Coordinates, at: Instant) -> Direction {
  direction(place, precess(star, at), at)
}

// The altitude of the Sun's center, in millidegrees.
pub fn sun_altitude(place: Place, at: Instant) -> Int { direction(place, sun(at), at).altitude }

fn days_since_j2000(at: Instant) -> F64 { F64(at - j2000) / 86_400.0 }

// Greenwich mean sidereal time, in degrees (Meeus 12.4).
fn sidereal_time(at: Instant) -> F64 {
  days = days_since_j2000(at)
  centuries = days / days_per_century
  (280.46061837 + 360.98564736629 * days + 0.000387933 * centuries * centuries).floor_mod(360.0)
}

// Moves J2000 coordinates to the equator of the date, which has drifted since (Meeus 21.3, 21.4).
fn precess(star: Coordinates, at: Instant) -> Coordinates {
  t = days_since_j2000(at) / days_per_century
  zeta = (2306.2181 + (0.30188 + 0.017998 * t) * t) * t / 3600.0
  z = (2306.2181 + (1.09468 + 0.018203 * t) * t) * t / 3600.0
  theta = (2004.3109 - (0.42665 + 0.041833 * t) * t) * t / 3600.0

  (around, declination) = tilt(star.right_ascension + zeta, star.declination, theta)
  Coordinates { right_ascension: around + z, declination }
}

// The Sun's coordinates of the date (Meeus 25).
fn sun(at: Instant) -> Coordinates {
  t = days_since_j2000(at) / days_per_century
  anomaly = 357.52911 + 35_999.05029 * t
  center = (1.914602 - 0.004817 * t) * sin(anomaly) + 0.019993 * sin(2.0 * anomaly)
  longitude = 280.46646 + 36_000.76983 * t + center
  obliquity = 23.439291 - 0.0130042 * t

  Coordinates {
    right_ascension: atan2(cos(obliquity) * sin(longitude), cos(longitude)).floor_mod(360.0),
    declination: (sin(obliquity) * sin(longitude)).asin().to_degrees(),
  }
}

// Converts coordinates of the date to a compass bearing and an altitude (Meeus 13.5, 13.6).
fn direction(place: Place, body: Coordinates, at: Instant) -> Direction {
  hour_angle = sidereal_time(at) + place.longitude - body.right_ascension
  (from_south, altitude) = tilt(hour_angle, body.declination, 90.0 - place.latitude)
  Direction {
    azimuth: angles.from_degrees(from_south + 180.0).floor_mod(angles.full_turn),
    altitude: angles.from_degrees(altitude),
  }
}

// A point's longitude and latitude on a sphere, once the pole has been tilted toward longitude 0.
fn tilt(longitude: F64, latitude: F64, angle: F64) -> (F64, F64) {
  toward = cos(latitude) * cos(longitude)
  x = cos(angle) * toward - sin(angle) * sin(latitude)
  y = cos(latitude) * sin(longitude)
  z = sin(angle) * toward + cos(angle) * sin(latitude)

  // An arcsine would fail at the pole, where rounding can push z past 1.
  (atan2(y, x), atan2(z, x.hypot(y)))
}

fn sin(degrees: F64) -> F64 { degrees.to_radians().sin() }
fn cos(degrees: F64) -> F64 { degrees.to_radians().cos() }
fn atan2(y: F64, x: F64) -> F64 { y.atan2(x).to_degrees() }
