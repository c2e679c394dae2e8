// Keeps following a star through the wait between two of its exposures, so that there's no turn.
import ./exposure { expose, mount_obstacle }
import ./mount { Pointing }
import ./night { Night }
import ./site { Site }
import ./sky { Coordinates, Instant }
import ./visit { State, Target, Visit }

// This is none if there's no wait, or if the mount has to stand still for it and then turn.
pub fn keep_tracking(site: Site, night: Night, from: State, target: Target) -> Visit? {
  start = try target.not_before
  if start <= from.at or not target.star.is_same_as(try from.star) { return none }

  first = try follow_until(site, target.star, from, start)
  exposure = expose(site, night.dawn, target.star, start, first, target.seconds)
  wait_seconds = if exposure.seconds() == 0 { 0 } else { start - from.at }
  visit = Visit { target, from, is_tracked: true, wait_seconds, exposure }
  if visit.overwound(site) is none { visit } else { none }
}

// Where the mount points at `end`, or none if it can't follow the star until then. The shutter is
// shut, so the skyline and the dawn don't matter.
fn follow_until(site: Site, star: Coordinates, from: State, end: Instant) -> Pointing? {
  var previous = from.pointing
  for at in from.at + 1..=end {
    pointing = previous.toward(sky.star_direction(site.place, star, at))
    if mount_obstacle(site.mount, previous, pointing) is not none { return none }
    previous = pointing
  }

  previous
}
