// Finds when a star is clear, which is above the skyline and within the mount's altitude limits.
import ./exposure { clears_skyline, is_within }
import ./site { Site }
import ./sky { Coordinates, Instant }

// Both ends are included.
pub data Stretch { first: Instant, last: Instant }

// The star's longest clear stretch from `from` to `until`, or the earlier one in a tie.
pub fn longest_stretch(site: Site, star: Coordinates, from: Instant, until: Instant) -> Stretch? {
  claim is_longest(result, site, star, from, until + 1)

  var longest: Stretch? = none, first = from
  for at in from..until + 1 {
    invariant from <= first <= at and is_clear_throughout(site, star, first, at - 1)
    invariant first == from or not is_clear(site, star, first - 1)

    seen = sky.star_direction(site.place, star, at)
    if site.skyline.hides(seen) or not site.mount.altitude.allows(seen.altitude) {
      first = at + 1
      continue
    }

    if longest is some(best) and best.last - best.first >= at - first { continue }
    longest = Stretch { first, last: at }
  }

  longest
}

pub fn stays_clear(site: Site, star: Coordinates, first: Instant, last: Instant) -> Bool {
  require first <= last
  claim result == is_clear_throughout(site, star, first, last)

  longest_stretch(site, star, first, last) == Stretch { first, last }
}

// This looks at the seconds in `from..end`. If there's no stretch, none of them is clear.
spec fn is_longest(found: Stretch?, site: Site, star: Coordinates, from: Int, end: Int) -> Bool {
  best = found else return every at in from..end { not is_clear(site, star, at) }
  from <= best.first <= best.last < end
    and is_clear_throughout(site, star, best.first, best.last)
    and every first in from..end {
      every last in first..end {
        if is_clear_throughout(site, star, first, last) {
          last - first < best.last - best.first
            or (last - first == best.last - best.first and best.first <= first)
        }
      }
    }
}

pub spec fn is_clear_throughout(site: Site, star: Coordinates, first: Int, last: Int) -> Bool {
  every at in first..=last { is_clear(site, star, at) }
}

spec fn is_clear(site: Site, star: Coordinates, at: Int) -> Bool {
  Int.min_value() <= at <= Int.max_value()
    and clears_skyline(site, star, at)
    and is_within(site.mount.altitude, sky.star_direction(site.place, star, at).altitude)
}
