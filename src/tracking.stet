// Keeps following a star through the wait between two of its exposures, so that there's no turn.
//
// `tracked_way` in forecast.stet restates this rule for speed, so a change to it has to be made
// there too. forecast.tests compares the two, and test/audit.py has a third copy as its model.
import ./exposure { expose, faces, is_within, mount_obstacle }
import ./motion_spec { Tracking, tracking_of }
import ./mount { Pointing }
import ./night { Night }
import ./site { Site }
import ./sky { Coordinates, Instant }
import ./visit { State, Target, Visit }

// A blocked row leaves the mount where it was, so each row of a blocked series asks about the same
// wait again, and it can be hours long. The tracker remembers the latest one.
pub type Tracker { pub readonly site: Site, latest: Track? }
  claim if @latest is some(track) { track.is_followed(@site) }

// Where the mount points at each second from `start`, as far as it's been followed.
type Track { star: Coordinates, start: Instant, path: List<Pointing> } where not path.is_empty()

spec fn Track.tracking(self, site: Site) -> Tracking {
  Tracking { site, star: @star, start: @start, first: @path[0] }
}

spec fn Track.is_followed(self, site: Site) -> Bool {
  @start + @path.size - 1 <= Int.max_value() and every i in 1..@path.size {
    @tracking(site).can_follow_at(@start + i)
      and @tracking(site).points_at(@start + i, @path[i])
      and faces(site, @star, @start + i, @path[i])
  }
}

// The row waits for the star that was last exposed, the mount can follow that throughout, and the
// exposure wouldn't then overwind.
pub spec fn should_track(site: Site, night: Night, from: State, target: Target) -> Bool {
  start = max(night.dusk, target.not_before else night.dusk)
  exposed = from.star else return false
  tracking = tracking_of(site, target.star, from)
  from.at < start
    and target.star.is_same_as(exposed)
    and tracking.can_follow_until(start)
    and any first: Pointing {
      tracking.points_at(start, first) and stays_within_cables(site, night, target, start, first)
    }
}

spec fn stays_within_cables(
  site: Site,
  night: Night,
  target: Target,
  start: Instant,
  first: Pointing,
) -> Bool {
  if not faces(site, target.star, start, first) { return false }
  if not (expose(site, night.dawn, target.star, start, first, target.seconds) returns _) {
    return false
  }

  stop = expose(site, night.dawn, target.star, start, first, target.seconds).stop else return true
  is_within(site.mount.azimuth, stop.pointing.winding)
}

pub fn Tracker.new(take site: Site) -> Tracker { Tracker { site, latest: none } }

// This is none if there's no wait, or if the mount has to stand still for it and then turn.
pub fn Tracker.keep_tracking(edit self, night: Night, from: State, target: Target) -> Visit? {
  claim identical(@site, old @site)
  claim (result is not none) == should_track(@site, night, from, target)
  claim if result is some(visit) {
    visit.is_tracked
      and identical((visit.from, visit.target), (from, target))
      and visit.is_sound(@site, night)
  }

  start = target.earliest_start(night)
  if start <= from.at or not target.star.is_same_as(try from.star) { return none }

  first = try @follow_until(target.star, from, start)
  exposure = expose(@site, night.dawn, target.star, start, first, target.seconds)
  wait_seconds = if exposure.seconds() == 0 { 0 } else { start - from.at }
  visit = Visit { target, from, is_tracked: true, wait_seconds, exposure }
  if visit.overwound(@site) is none { visit } else { none }
}

// Where the mount points at `end`, or none if it can't follow the star until then.
fn Tracker.follow_until(edit self, star: Coordinates, from: State, end: Instant) -> Pointing? {
  require from.at < end
  claim identical(@site, old @site)
  claim (result is not none) == tracking_of(@site, star, from).can_follow_until(end)
  claim if result is some(last) {
    tracking_of(@site, star, from).points_at(end, last) and faces(@site, star, end, last)
  }

  var track = match @latest.take() {
    some(latest) if latest.is_of(star, from) => latest
    else => Track { star, start: from.at, path: [from.pointing] }
  }

  track.extend(@site, end)
  pointing = track.path.get(end - from.at)
  @latest = track
  pointing
}

fn Track.is_of(self, star: Coordinates, from: State) -> Bool {
  claim if result {
    identical(@star, star) and @start == from.at and @path[0] == from.pointing
  }

  @start == from.at
    and @path[0] == from.pointing
    and @star.right_ascension.bits() == star.right_ascension.bits()
    and @star.declination.bits() == star.declination.bits()
}

// Goes on until `end`, or for as long as the mount can. The shutter is shut, so the skyline and the
// dawn don't matter.
fn Track.extend(edit self, site: Site, end: Instant) {
  proved require @is_followed(site)
  claim @is_followed(site) and identical(@tracking(site), (old self).tracking(site))
  claim end < @start + @path.size or not @tracking(site).can_follow_at(@start + @path.size)

  while @start + @path.size <= end {
    invariant @is_followed(site) and identical(@tracking(site), (old self).tracking(site))

    previous = @path[@path.size - 1]
    pointing = previous.toward(sky.star_direction(site.place, @star, @start + @path.size))
    spec tracking = @tracking(site)
    spec at = @start + @path.size
    prove tracking.points_at(at - 1, previous)
    prove tracking.points_at(at, pointing) and faces(site, @star, at, pointing)
    prove tracking.can_follow_at(at) == (mount_obstacle(site.mount, previous, pointing) is none)
    if mount_obstacle(site.mount, previous, pointing) is not none { return }
    @path.push(pointing)
    prove identical(@tracking(site), tracking)
  }
}
