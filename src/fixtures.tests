// Observatories, nights, stars and targets for the tests to share.
import random
import ./angles { Direction }
import ./mount { Axis, Mount, Pointing }
import ./night { Night }
import ./site { Site }
import ./sky { Coordinates, Instant, Place }
import ./skyline { Skyline }
import ./visit { Target }

// The skyline is level at 10 degrees, and the mount turns a degree a second.
pub fn hanle() -> Site {
  Site {
    name: "Hanle",
    place: Place { latitude: 32.7794, longitude: 78.9642 },
    utc_offset: 19_800,
    dark_below: -18_000,
    mount: Mount {
      azimuth: Axis { min: -270_000, max: 270_000, speed: 1000 },
      altitude: Axis { min: 5000, max: 90_000, speed: 1000 },
      settle_seconds: 5,
      parked: Pointing { winding: 0, altitude: 80_000 },
    },
    skyline: Skyline([Direction { azimuth: 0, altitude: 10_000 }]),
  }
}

// Hanle with one spire on its skyline, which falls away within `half_width` on each side.
pub fn hanle_with_spire(top: Direction, half_width: Int) -> Site {
  var site = hanle()
  site.skyline = Skyline([
    Direction { azimuth: top.azimuth - half_width, altitude: 10_000 },
    top,
    Direction { azimuth: top.azimuth + half_width, altitude: 10_000 },
  ])
  site
}

// Midnight in India, at the end of 8 January 2027.
pub const midnight: Instant = 1_799_433_000

pub const ten_hours = Night {
  noon: midnight - 12 * 3600,
  dusk: midnight - 5 * 3600,
  dawn: midnight + 5 * 3600,
  utc_offset: 19_800,
}

// At midnight, Sirius is nearly due south, Hamal is setting in the west, Regulus is in the east,
// Dubhe is in the northeast, and Castor is about to pass within a degree of the zenith.
pub const sirius = Coordinates { right_ascension: 101.2872, declination: -16.7161 }
pub const hamal = Coordinates { right_ascension: 31.7934, declination: 23.4624 }
pub const regulus = Coordinates { right_ascension: 152.0930, declination: 11.9672 }
pub const dubhe = Coordinates { right_ascension: 165.9320, declination: 61.7510 }
pub const castor = Coordinates { right_ascension: 113.6495, declination: 31.8883 }

// The two times are easy to mix up, so pass them by their labels.
pub fn target_of(
  star: Coordinates,
  seconds: Int = 60,
  not_before: Instant? = none,
  start_by: Instant? = none,
) -> Target {
  Target { name: "x", star, seconds, not_before, start_by }
}

// Hanle with a random mount and skyline. The mount may be slow, or have little cable or plenty.
pub fn random_site(edit rng: random.Rng) -> Site {
  var site = hanle()
  low = -1000 * one_of(edit rng, [0, 85, 270, 360, 900])
  high = 1000 * one_of(edit rng, [90, 185, 275, 360, 900])
  site.mount = Mount {
    azimuth: Axis { min: low, max: high, speed: one_of(edit rng, [30, 300, 1000, 3000, 3000]) },
    altitude: Axis {
      min: one_of(edit rng, [0, 0, 29_000]),
      max: one_of(edit rng, [88_000, 90_000, 90_000]),
      speed: one_of(edit rng, [200, 2000]),
    },
    settle_seconds: one_of(edit rng, [0, 5, 90]),
    parked: Pointing {
      winding: one_of(edit rng, [low, high, low + rng.below(high - low)]),
      altitude: 80_000,
    },
  }

  var survey = List<Direction>()
  for azimuth in 0..360_000 by one_of(edit rng, [1500, 30_000, 360_000]) {
    survey.push(Direction { azimuth, altitude: rng.below(35_000) })
  }

  site.skyline = Skyline(survey)
  site
}

// A star that's likely to meet some limit in the half hour after midnight: it passes the zenith,
// crosses north, or stands near 30 degrees in the east or the west. Or else it could be anywhere.
pub fn random_star(edit rng: random.Rng) -> Coordinates {
  (ra, dec) = one_of(edit rng, [
    (104.0, 32.8),
    (104.0, 60.0),
    (172.0, 15.0),
    (40.0, 20.0),
    (360.0 * rng.float(), 50.0),
  ])
  Coordinates { right_ascension: ra + 6.0 * rng.float(), declination: dec + rng.float() - 0.5 }
}

pub fn one_of<T: Copy>(edit rng: random.Rng, choices: [T]) -> T { choices[rng.below(choices.size)] }

pub const half_hour = Night { ..ten_hours, dusk: midnight + 7, dawn: midnight + 1807 }
