// Reads a site from JSON, in which angles are degrees and speeds are degrees a second.
import json { Json }
import scan
import time
import ./angles { Direction, from_degrees }
import ./mount { Axis, Mount, Pointing }
import ./night { UtcOffset }
import ./site { Site }
import ./sky { Place }
import ./skyline { Skyline }

pub data Invalid { message: Text }

type Latitude = F64 where -90.0 <= it <= 90.0, "must be from -90 to 90"
type Longitude = F64 where -180.0 <= it <= 180.0, "must be from -180 to 180"
type Altitude = F64 where -90.0 <= it <= 90.0, "must be from -90 to 90"
type Azimuth = F64 where 0.0 <= it <= 360.0, "must be from 0 to 360"
type SunAltitude = F64 where -90.0 <= it <= 0.0, "must be from -90 to 0"

// A million degrees is far beyond any mount, and only keeps the arithmetic in range.
type Rotation = F64 where -1e6 <= it <= 1e6, "must be from -1000000 to 1000000"
type Speed = F64 where 0.001 <= it <= 1e6, "must be from 0.001 to 1000000"

data SiteFile {
  name: Text,
  latitude: Latitude,
  longitude: Longitude,
  utc_offset: Text,
  dark_below: SunAltitude = -18.0,
  mount: MountEntry,
  skyline: List<(Azimuth, Altitude)>,
}

data MountEntry { azimuth: AxisEntry, altitude: AxisEntry, settle_seconds: u32 = 0 }
  where -90.0 <= altitude.min and altitude.max <= 90.0, "must have altitude limits from -90 to 90"

data AxisEntry { min: Rotation, max: Rotation, speed: Speed, parked: Rotation }
  where min <= parked <= max, "must be parked between its min and its max"

SiteFile is Json

pub fn parse(text: Str) -> Site {
  file = json.decode_strict<SiteFile>(text) catch e { fail explain(e, text) }
  utc_offset = parse_utc_offset(file.utc_offset)
    else fail Invalid { message: "utc_offset: must be like +05:30" }

  Site {
    name: file.name,
    place: Place { latitude: file.latitude, longitude: file.longitude },
    utc_offset,
    dark_below: from_degrees(file.dark_below),
    mount: file.mount.mount(),
    skyline: build_skyline(file.skyline),
  }
}

fn explain(error: json.Error, text: Str) -> Invalid {
  if not error.path.is_empty() { return Invalid { message: "{error.path}: {error.reason}" } }
  offset = error.offset else return Invalid { message: "{error.reason}" }
  Invalid { message: "line {scan.position(text, offset).line}: {error.reason}" }
}

fn parse_utc_offset(text: Str) -> UtcOffset? {
  if text.size != "+05:30".size { return none }
  unsigned = try (text.strip_prefix("+") else text.strip_prefix("-"))
  seconds = (try time.TimeOfDay.parse(unsigned)).ms_since_midnight() / 1000
  if text.starts_with("-") { -seconds } else { seconds }
}

fn MountEntry.mount(self) -> Mount {
  Mount {
    azimuth: @azimuth.axis(),
    altitude: @altitude.axis(),
    settle_seconds: @settle_seconds,
    parked: Pointing {
      winding: from_degrees(@azimuth.parked),
      altitude: from_degrees(@altitude.parked),
    },
  }
}

fn AxisEntry.axis(self) -> Axis {
  Axis { min: from_degrees(@min), max: from_degrees(@max), speed: from_degrees(@speed) }
}

fn build_skyline(points: [(Azimuth, Altitude)]) -> Skyline {
  survey = points.map(((azimuth, altitude)) => Direction {
    azimuth: from_degrees(azimuth) % angles.full_turn,
    altitude: from_degrees(altitude),
  })

  Skyline(survey) catch problem {
    message = match problem {
      :empty => "skyline: needs at least one point"
      :two_heights(azimuth) => "skyline: has two heights at azimuth {angles.to_degrees(azimuth)}"
    }

    fail Invalid { message }
  }
}
