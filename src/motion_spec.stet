// Describes the mount's two kinds of motion. In a `Chase` it turns to catch a moving star, and in
// `Tracking` it stays on a star that it already has. Only claims use this, and it shares no code
// with the visits that it judges.
import ./angles { Direction, full_turn, nearest_winding }
import ./exposure { is_within }
import ./mount { Pointing }
import ./night { Night }
import ./site { Site }
import ./sky { Coordinates, Instant }
import ./visit { State, Target }

// A turn to a star, which `catch_up` in visit.stet makes. The mount picks its way by where the star
// stands at `ready`, which is the first second at which the exposure would be allowed to start.
// That way is `laps` full turns clockwise of the short one.
pub spec data Chase { site: Site, star: Coordinates, from: State, ready: Instant, laps: Int }

pub spec fn chase_of(site: Site, night: Night, from: State, target: Target, laps: Int) -> Chase {
  ready = max(max(from.at, night.dusk), target.not_before else night.dusk)
  Chase { site, star: target.star, from, ready, laps }
}

// The chase ends at the first second by which the mount can have settled, or else just past dawn.
pub spec fn Chase.ends_at(self, end: Instant, dawn: Instant) -> Bool {
  @goes_on_until(end, dawn) and (end > dawn or @can_settle_by(end))
}

pub spec fn Chase.goes_on_until(self, end: Instant, dawn: Instant) -> Bool {
  @ready <= end and every at in @ready..end { at <= dawn and not @can_settle_by(at) }
}

spec fn Chase.can_settle_by(self, at: Instant) -> Bool {
  @site.mount.can_turn(
    @winding(at) - @from.pointing.winding,
    seen(@site, @star, at).altitude - @from.pointing.altitude,
    at - @from.at,
  )
}

// The winding that faces the star at `at`, having followed it from `ready`.
pub spec fn Chase.winding(self, at: Instant) -> Int {
  decreases at - @ready

  if at > @ready {
    return nearest_winding(@winding(at - 1), seen(@site, @star, at).azimuth)
  }

  nearest_winding(@from.pointing.winding, seen(@site, @star, at).azimuth) + @laps * full_turn
}

// A wait with no turn, which tracking.stet follows. The mount points at `first` at `start`, and
// stays on the star from then on.
pub spec data Tracking { site: Site, star: Coordinates, start: Instant, first: Pointing }

pub spec fn tracking_of(site: Site, star: Coordinates, from: State) -> Tracking {
  Tracking { site, star, start: from.at, first: from.pointing }
}

pub spec fn Tracking.can_follow_until(self, end: Instant) -> Bool {
  every at in @start + 1..=end { @can_follow_at(at) }
}

// The mount is within its limits, and hasn't had to move too fast since the second before.
pub spec fn Tracking.can_follow_at(self, at: Instant) -> Bool {
  is_within(@site.mount.azimuth, @winding(at))
    and is_within(@site.mount.altitude, @altitude(at))
    and (@winding(at) - @winding(at - 1)).abs() <= @site.mount.azimuth.speed
    and (@altitude(at) - @altitude(at - 1)).abs() <= @site.mount.altitude.speed
}

pub spec fn Tracking.points_at(self, at: Instant, pointing: Pointing) -> Bool {
  pointing.winding == @winding(at) and pointing.altitude == @altitude(at)
}

// Each second's winding is the nearest to the last one's, so it never jumps or resets.
spec fn Tracking.winding(self, at: Instant) -> Int {
  decreases at - @start

  if at <= @start { return @first.winding }
  nearest_winding(@winding(at - 1), seen(@site, @star, at).azimuth)
}

spec fn Tracking.altitude(self, at: Instant) -> Int {
  if at <= @start { @first.altitude } else { seen(@site, @star, at).altitude }
}

// A spec needs a value even at a time so remote that the star's position can't be worked out.
spec fn seen(site: Site, star: Coordinates, at: Instant) -> Direction {
  if Int.min_value() <= at <= Int.max_value()
      and sky.star_direction(site.place, star, at) returns _ {
    sky.star_direction(site.place, star, at)
  } else {
    Direction { azimuth: 0, altitude: 0 }
  }
}
