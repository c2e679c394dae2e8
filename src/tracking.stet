// Keeps following a star through the wait between two of its exposures, so that there's no turn.
import ./exposure { expose, mount_obstacle }
import ./mount { Pointing }
import ./night { Night }
import ./site { Site }
import ./sky { Coordinates, Instant }
import ./visit { State, Target, Visit }

// A blocked row leaves the mount where it was, so each row of a blocked series asks about the same
// wait again, and it can be hours long. The tracker remembers the latest one.
pub type Tracker { pub readonly site: Site, latest: Track? }

// Where the mount points at each second from `start`, as far as it's been followed.
type Track { star: Coordinates, start: Instant, path: List<Pointing> } where not path.is_empty()

pub fn Tracker.new(take site: Site) -> Tracker { Tracker { site, latest: none } }

// This is none if there's no wait, or if the mount has to stand still for it and then turn.
pub fn Tracker.keep_tracking(edit self, night: Night, from: State, target: Target) -> Visit? {
  start = try target.not_before
  if start <= from.at or not target.star.is_same_as(try from.star) { return none }

  first = try @follow_until(target.star, from, start)
  exposure = expose(@site, night.dawn, target.star, start, first, target.seconds)
  wait_seconds = if exposure.seconds() == 0 { 0 } else { start - from.at }
  visit = Visit { target, from, is_tracked: true, wait_seconds, exposure }
  if visit.overwound(@site) is none { visit } else { none }
}

// Where the mount points at `end`, or none if it can't follow the star until then.
fn Tracker.follow_until(edit self, star: Coordinates, from: State, end: Instant) -> Pointing? {
  var track = match @latest.take() {
    some(latest) if latest.is_of(star, from) => latest
    else => Track { star, start: from.at, path: [from.pointing] }
  }

  track.extend(@site, end)
  pointing = track.path.get(end - from.at)
  @latest = track
  pointing
}

fn Track.is_of(self, star: Coordinates, from: State) -> Bool {
  @start == from.at
    and @path[0] == from.pointing
    and @star.right_ascension.bits() == star.right_ascension.bits()
    and @star.declination.bits() == star.declination.bits()
}

// Goes on until `end`, or for as long as the mount can. The shutter is shut, so the skyline and the
// dawn don't matter.
fn Track.extend(edit self, site: Site, end: Instant) {
  while @start + @path.size <= end {
    previous = @path[@path.size - 1]
    pointing = previous.toward(sky.star_direction(site.place, @star, @start + @path.size))
    if mount_obstacle(site.mount, previous, pointing) is not none { return }
    @path.push(pointing)
  }
}
