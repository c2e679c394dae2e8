// An observatory and a night for the tests to share.
import ./angles { Direction }
import ./mount { Axis, Mount, Pointing }
import ./night { Night }
import ./site { Site }
import ./sky { Coordinates, Instant, Place }
import ./skyline { Skyline }

// The skyline is level at 10 degrees, and the mount turns a degree a second.
pub fn hanle() -> Site {
  Site {
    name: "Hanle",
    place: Place { latitude: 32.7794, longitude: 78.9642 },
    utc_offset: 19_800,
    dark_below: -18_000,
    mount: Mount {
      azimuth: Axis { min: -270_000, max: 270_000, speed: 1000 },
      altitude: Axis { min: 5000, max: 90_000, speed: 1000 },
      settle_seconds: 5,
      parked: Pointing { winding: 0, altitude: 80_000 },
    },
    skyline: Skyline([Direction { azimuth: 0, altitude: 10_000 }]),
  }
}

// Midnight in India, at the end of 8 January 2027.
pub const midnight: Instant = 1_799_433_000

pub const ten_hours = Night {
  noon: midnight - 12 * 3600,
  dusk: midnight - 5 * 3600,
  dawn: midnight + 5 * 3600,
  utc_offset: 19_800,
}

// At midnight, Sirius is nearly due south, Hamal is setting in the west, Regulus is in the east,
// Dubhe is in the northeast, and Castor is about to pass within a degree of the zenith.
pub const sirius = Coordinates { right_ascension: 101.2872, declination: -16.7161 }
pub const hamal = Coordinates { right_ascension: 31.7934, declination: 23.4624 }
pub const regulus = Coordinates { right_ascension: 152.0930, declination: 11.9672 }
pub const dubhe = Coordinates { right_ascension: 165.9320, declination: 61.7510 }
pub const castor = Coordinates { right_ascension: 113.6495, declination: 31.8883 }
