// Says when a mount can have caught a moving star. Only claims use this, and it shares no code with
// the visits that it judges.
import ./angles { Direction, full_turn, nearest_winding }
import ./night { Night }
import ./site { Site }
import ./sky { Coordinates, Instant }
import ./visit { State, Target }

// The mount picks its way by where the star stands at `ready`, which is the first second at which
// the exposure would be allowed to start. That way is `laps` full turns clockwise of the short one.
pub spec data Chase { site: Site, star: Coordinates, from: State, ready: Instant, laps: Int }

pub spec fn chase_of(site: Site, night: Night, from: State, target: Target, laps: Int) -> Chase {
  ready = max(max(from.at, night.dusk), target.not_before else night.dusk)
  Chase { site, star: target.star, from, ready, laps }
}

// The chase ends at the first second by which the mount can have settled, or else just past dawn.
pub spec fn Chase.ends_at(self, end: Instant, dawn: Instant) -> Bool {
  @goes_on_until(end, dawn) and (end > dawn or @can_settle_by(end))
}

pub spec fn Chase.goes_on_until(self, end: Instant, dawn: Instant) -> Bool {
  @ready <= end and every at in @ready..end { at <= dawn and not @can_settle_by(at) }
}

spec fn Chase.can_settle_by(self, at: Instant) -> Bool {
  @site.mount.can_turn(
    @winding(at) - @from.pointing.winding,
    @seen(at).altitude - @from.pointing.altitude,
    at - @from.at,
  )
}

// The winding that faces the star at `at`, having followed it from `ready`.
pub spec fn Chase.winding(self, at: Instant) -> Int {
  decreases at - @ready

  if at > @ready { return nearest_winding(@winding(at - 1), @seen(at).azimuth) }
  nearest_winding(@from.pointing.winding, @seen(at).azimuth) + @laps * full_turn
}

// A spec needs a value even at a time so remote that the star's position can't be worked out.
spec fn Chase.seen(self, at: Instant) -> Direction {
  if Int.min_value() <= at <= Int.max_value()
      and sky.star_direction(@site.place, @star, at) returns _ {
    sky.star_direction(@site.place, @star, at)
  } else {
    Direction { azimuth: 0, altitude: 0 }
  }
}
