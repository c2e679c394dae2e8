// An observatory: where it is, what's around it and what its telescope can do.
import ./angles { Altitude }
import ./mount { Mount }
import ./night { UtcOffset }
import ./sky { Place }
import ./skyline { Skyline }

pub data Site {
  name: Text,
  place: Place,
  utc_offset: UtcOffset,
  dark_below: Altitude,  // It's night while the Sun is below this.
  mount: Mount,
  skyline: Skyline,
}

pub fn without_cable_limits(take site: Site) -> Site {
  site.mount.azimuth.min = Int.min_value()
  site.mount.azimuth.max = Int.max_value()
  site
}
