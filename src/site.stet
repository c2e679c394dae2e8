// An observatory: where it is, what's around it and what its telescope can do.
import ./angles { Altitude }
import ./mount { Mount }
import ./night { UtcOffset }
import ./sky { Place }
import ./skyline { Skyline }

pub data Site {
  name: Text,
  place: Place,
  utc_offset: UtcOffset,
  dark_below: Altitude,  // It's night while the Sun is below this.
  mount: Mount,
  skyline: Skyline,
}

pub fn without_cable_limits(take site: Site) -> Site {
  claim result.mount.azimuth.min == Int.min_value() and result.mount.azimuth.max == Int.max_value()

  // The sky, the speeds and the other limits stay as they were.
  claim identical((result.place, result.skyline), ((old site).place, (old site).skyline))
  claim result.mount.altitude == (old site).mount.altitude
  claim result.mount.azimuth.speed == (old site).mount.azimuth.speed
  claim result.mount.settle_seconds == (old site).mount.settle_seconds

  site.mount.azimuth.min = Int.min_value()
  site.mount.azimuth.max = Int.max_value()
  site
}
