// What the telescope does about one target: it waits if it has to, turns, and exposes.
//
// forecast.stet restates these rules for speed, so a change to them has to be made there too.
// forecast.tests compares the two, and test/audit.py has a third copy as its model.
import ./angles { full_turn }
import ./exposure { Exposure, Stop, expose, faces, is_within }
import ./motion_spec { chase_of, tracking_of }
import ./mount { Pointing }
import ./night { Night }
import ./site { Site, without_cable_limits }
import ./sky { Coordinates, Instant }

pub type ExposureSeconds = Int where it >= 1

pub data Target {
  name: Text,
  star: Coordinates,
  seconds: ExposureSeconds,
  not_before: Instant? = none,
  start_by: Instant? = none,
}

pub fn Target.earliest_start(self, night: Night) -> Instant {
  max(night.dusk, @not_before else night.dusk)
}

// The telescope between two targets. `star` is the latest that got any exposure.
pub data State { at: Instant, pointing: Pointing, star: Coordinates? = none }

// The short turn that wasn't taken, and where it would have led past the cable limit.
pub data Unwinding { short_rotation: Int, overwound: Stop }

pub data Visit {
  target: Target,
  from: State,
  laps: Int = 0,             // The turn is this many full turns clockwise of the short one.
  is_tracked: Bool = false,  // The mount follows the star through the wait, and makes no turn.
  wait_seconds: Int = 0,
  turn_seconds: Int = 0,
  exposure: Exposure,
  unwinding: Unwinding? = none,
}

// A target that wouldn't get even one second is skipped, at no cost in time or rotation.
pub fn Visit.is_skipped(self) -> Bool {
  claim result == (@exposure.path.size < 2)

  @exposure.seconds() == 0
}

pub fn Visit.is_interrupted(self) -> Bool { @exposure.stop is not none and not @is_skipped() }

pub fn Visit.unwinds(self) -> Bool { @unwinding is not none and not @is_skipped() }

pub fn Visit.end(self) -> State {
  // The winding that's handed on is the last sample's, with all its laps.
  claim if @exposure.path.size < 2 {
    identical(result, @from)
  } else {
    result.pointing == @exposure.path.last()
      and result.at == @exposure.start + @exposure.path.size - 1
      and identical(result.star, some(@target.star))
  }

  if @is_skipped() { return @from }
  seconds = @exposure.seconds()
  State { at: @exposure.start + seconds, pointing: @exposure.path[seconds], star: @target.star }
}

// How far the cables were wound before the exposure, by the turn or by tracking.
pub fn Visit.rotation(self) -> Int {
  if @is_skipped() { 0 } else { @exposure.path[0].winding - @from.pointing.winding }
}

pub fn Visit.seconds_late(self) -> Int {
  claim result
    == if @target.start_by is some(latest) and @exposure.path.size >= 2 {
      max(@exposure.start - latest, 0)
    } else {
      0
    }

  deadline = @target.start_by else return 0
  if @is_skipped() or @exposure.start <= deadline { 0 } else { @exposure.start - deadline }
}

// The rules that every visit keeps.
pub spec fn Visit.is_sound(self, site: Site, night: Night) -> Bool {
  @exposure.is_safe(site, night.dawn, @target.star)
    and @exposure.is_explained(site, night.dawn, @target.star, @target.seconds)
    and @exposure.start >= night.dusk
    and @exposure.start >= (@target.not_before else night.dusk)
    and (@wait_seconds == 0
      or @exposure.start == night.dusk
      or @exposure.start == @target.not_before)
    and @adds_up()
    and if @is_tracked {
      @follows_through_wait(site, night)
    } else {
      (@is_skipped() or site.mount.can_move(@from.pointing, @exposure.path[0], @turn_seconds))
        and @is_prompt(site, night)
    }
}

// There's no turn. The mount follows the star until `not_before`, within its limits and speeds, and
// the exposure starts or is found to be blocked just then, at the winding that this led to.
spec fn Visit.follows_through_wait(self, site: Site, night: Night) -> Bool {
  aim = @exposure.aim() else return false
  tracking = tracking_of(site, @target.star, @from)
  @exposure.start == max(night.dusk, @target.not_before else night.dusk)
    and tracking.can_follow_until(@exposure.start)
    and tracking.points_at(@exposure.start, aim)
    and @turn_seconds == 0
    and @unwinding is none
}

// The exposure starts, or is found to be blocked, as soon as the mount can have settled on the
// target. A mount that has time to spare waits, and its turn takes no longer than it has to.
pub spec fn Visit.is_prompt(self, site: Site, night: Night) -> Bool {
  aim = @exposure.aim() else return false
  chase = chase_of(site, night, @from, @target, @laps)
  chase.ends_at(@exposure.start, night.dawn)
    and aim.winding == chase.winding(@exposure.start)
    and (@is_skipped() or @can_turn_in(site, @turn_seconds))
    and (@is_skipped()
      or @exposure.start > chase.ready
      or not @can_turn_in(site, @turn_seconds - 1))
}

spec fn Visit.can_turn_in(self, site: Site, seconds: Int) -> Bool {
  to = @exposure.aim() else return false
  site.mount.can_turn(
    to.winding - @from.pointing.winding,
    to.altitude - @from.pointing.altitude,
    seconds,
  )
}

// The wait and the turn exactly fill the time before the exposure.
pub spec fn Visit.adds_up(self) -> Bool {
  if @is_skipped() { return @wait_seconds == 0 and @turn_seconds == 0 }
  @wait_seconds >= 0
    and @turn_seconds >= 0
    and @from.at + @wait_seconds + @turn_seconds == @exposure.start
}

// The mount goes the short way unless that overwinds, and then the best way within two laps of it.
pub spec fn Visit.goes_best_way(self, site: Site, night: Night) -> Bool {
  if not (attempt(site, night, @from, @target, 0) returns _) { return false }
  short = attempt(site, night, @from, @target, 0)
  if not short.overwinds(site) { return @laps == 0 and @unwinding is none }

  @reports_avoiding(short) and -2 <= @laps <= 2 and every laps in -2..=2 {
    attempt(site, night, @from, @target, laps) returns _
      and @is_no_worse_than(attempt(site, night, @from, @target, laps), site, short.turn_needed())
  }
}

// An unwinding is reported just when the mount leaves the short way, with what that would have met.
spec fn Visit.reports_avoiding(self, short: Visit) -> Bool {
  unwinding = @unwinding else return @laps == 0
  @laps != 0
    and unwinding.short_rotation == short.turn_needed()
    and unwinding.overwound == short.exposure.stop
}

// The rotation that faces the target, even if it's then skipped.
spec fn Visit.turn_needed(self) -> Int {
  (@exposure.aim() else @from.pointing).winding - @from.pointing.winding
}

spec fn Visit.overwinds(self, site: Site) -> Bool {
  @exposure.stop is some(stop) and not is_within(site.mount.azimuth, stop.pointing.winding)
}

// The longest exposure wins, and then the shortest turn. The cables are only blamed for blocking a
// target if every way would overwind them.
spec fn Visit.is_no_worse_than(self, other: Visit, site: Site, short_rotation: Int) -> Bool {
  gain = max(@exposure.path.size, 1) - max(other.exposure.path.size, 1)
  if gain != 0 { return gain > 0 }
  if @exposure.path.size < 2 and @overwinds(site) != other.overwinds(site) {
    return other.overwinds(site)
  }

  if @laps.abs() != other.laps.abs() { return @laps.abs() < other.laps.abs() }
  (short_rotation + @laps * full_turn).abs() <= (short_rotation + other.laps * full_turn).abs()
}

// The visit of a mount that stands still for any wait. It turns the short way, unless that would
// overwind the cables and another way exposes for longer.
pub fn observe(site: Site, night: Night, from: State, target: Target) -> Visit {
  claim identical(result.from, from)
    and identical(result.target, target)
    and result.is_sound(site, night)
  claim not result.is_tracked and result.goes_best_way(site, night)

  var best = attempt(site, night, from, target, 0)
  overwound = best.overwound(site) else return best
  short_rotation =
    (best.exposure.path.first() else overwound.pointing).winding - from.pointing.winding

  // These are in order of length. A star circles at most about once in a night, so a third lap
  // can't make room that the second didn't. `turned_way` in forecast.stet keeps the same order.
  back = if short_rotation > 0 { -1 } else { 1 }
  ways = [back, -back, 2 * back, -2 * back]
  spec short = best
  prove short_rotation == short.turn_needed() and short.overwinds(site)
  for tried, laps in ways {
    invariant identical(best.from, from)
      and identical(best.target, target)
      and best.is_sound(site, night)
    invariant best.reports_avoiding(short) and best.is_no_worse_than(short, site, short_rotation)
    invariant best.laps == 0 or any i in 0..tried { ways[i] == best.laps }
    invariant every i in 0..tried {
      attempt(site, night, from, target, ways[i]) returns _
        and best.is_no_worse_than(attempt(site, night, from, target, ways[i]), site, short_rotation)
    }

    other = attempt(site, night, from, target, laps)
    if other.is_better_than(best, site) {
      best = Visit { ..other, unwinding: Unwinding { short_rotation, overwound } }
    }
  }

  best
}

// If the target is blocked after an unwinding, this is its visit by the short turn, as if the
// cables had no limits. It's none if that would get no second either.
pub fn Visit.lost_to_unwinding(self, site: Site, night: Night) -> Visit? {
  // The mount could really have made this exposure, but for its cables.
  claim if result is some(lost) {
    identical((lost.from, lost.target), (@from, @target))
      and lost.laps == 0
      and not lost.is_tracked
      and lost.is_sound(without_cable_limits(site), night)
  }

  claim (result is not none)
    == (@unwinding is not none
      and @exposure.path.size < 2
      and attempt(without_cable_limits(site), night, @from, @target, 0).exposure.path.size >= 2)

  if @unwinding is none or not @is_skipped() { return none }
  short = attempt(without_cable_limits(site), night, @from, @target, 0)
  if short.is_skipped() { none } else { short }
}

// The exposure's stop, if the mount would be past its cable limit there.
pub fn Visit.overwound(self, site: Site) -> Stop? {
  stop = try @exposure.stop
  if site.mount.azimuth.allows(stop.pointing.winding) { none } else { stop }
}

// If the target is skipped either way, a turn that the cables allow shows the real reason.
fn Visit.is_better_than(self, other: Visit, site: Site) -> Bool {
  if @is_skipped() and other.is_skipped() {
    return @overwound(site) is none and other.overwound(site) is not none
  }

  @exposure.seconds() > other.exposure.seconds()
}

// The visit whose turn is `laps` full turns clockwise of the shortest.
fn attempt(site: Site, night: Night, from: State, target: Target, laps: Int) -> Visit {
  claim result.laps == laps and result.unwinding is none and not result.is_tracked
  claim identical(result.from, from)
    and identical(result.target, target)
    and result.is_sound(site, night)

  arrival = catch_up(site, night, from, target, laps)
  exposure = expose(site, night.dawn, target.star, arrival.at, arrival.pointing, target.seconds)
  if exposure.seconds() == 0 { return Visit { target, from, laps, exposure } }

  // A mount that had to chase the target was turning the whole time.
  needed = site.mount.seconds_to_turn(from.pointing, arrival.pointing)
  available = arrival.at - from.at
  turn_seconds = if arrival.at == target.earliest_start(night) { needed } else { available }

  // Without this step, the proof takes a long search.
  proof site.mount.more_time_is_enough(from.pointing, arrival.pointing, needed, turn_seconds)
  Visit { target, from, laps, wait_seconds: available - turn_seconds, turn_seconds, exposure }
}

// The target moves while the mount turns. This finds the first second at which the exposure may
// start and the mount can have settled on it, and gives up once that's past dawn.
fn catch_up(site: Site, night: Night, from: State, target: Target, laps: Int) -> State {
  claim faces(site, target.star, result.at, result.pointing)
  claim chase_of(site, night, from, target, laps).ends_at(result.at, night.dawn)
  claim result.pointing.winding == chase_of(site, night, from, target, laps).winding(result.at)
  claim result.at >= night.dusk and result.at >= (target.not_before else night.dusk)
  claim result.at > night.dawn
    or from.at + site.mount.seconds_to_turn(from.pointing, result.pointing) <= result.at

  spec chase = chase_of(site, night, from, target, laps)
  var at = max(from.at, target.earliest_start(night))
  var goal = from.pointing.toward(sky.star_direction(site.place, target.star, at))
  goal.winding += laps * full_turn
  while at <= night.dawn and site.mount.seconds_to_turn(from.pointing, goal) > at - from.at {
    invariant goal.winding == chase.winding(at) and faces(site, target.star, at, goal)
    invariant chase.goes_on_until(at, night.dawn)

    at += 1
    goal = goal.toward(sky.star_direction(site.place, target.star, at))
  }

  State { at, pointing: goal }
}
