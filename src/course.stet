// A star's whole night, worked out once, so that any part of it can be looked up at little cost.
// Its conditions restate the obstacles in exposure.stet, and have to change with them.
import ./angles { Direction, degree, full_turn }
import ./clear { Stretch }
import ./mount { Pointing }
import ./night { Night }
import ./site { Site }
import ./sky { Coordinates, Instant }

// Stars that are lower than this give poor data.
const high_altitude = 30 * degree

// A mount that follows the star is on one *lap* throughout. On lap 0 it points as `path` says, at
// each second from `first`, and each further lap adds a full turn to its winding.
pub type Course {
  first: Instant,
  path: List<Pointing>,
  phases: List<Phase>,
  unseen: List<Stretch>,   // It's behind the skyline, or it's past dawn.
  pub readonly pace: Int,  // The mount needs at most this many seconds for the star's move in one.
}

// From `first` to `last`, the conditions stay the same. A course usually has under ten phases. The
// skyline is kept apart, since a jagged one could make thousands, and a tracked wait ignores it.
pub data Phase { first: Instant, last: Instant, conditions: Conditions }

pub data Conditions {
  is_reachable: Bool,  // The star is within the mount's altitude limits.
  is_high: Bool,
  is_too_fast: Bool,  // The mount can't keep up with the star's move since the second before.
  lowest_lap: Int,    // The cables allow the laps from this one to `highest_lap`.
  highest_lap: Int,
}

pub fn Conditions.allows(self, lap: Int) -> Bool { @lowest_lap <= lap <= @highest_lap }

// It runs from `first` to the second after dawn, which is where a turn is given up.
pub fn Course.new(site: Site, night: Night, star: Coordinates, first: Instant) -> Course {
  var course = Course { first, path: [], phases: [], unseen: [], pace: 1 }
  for at in first..=night.dawn + 1 {
    seen = sky.star_direction(site.place, star, at)
    previous = course.path.last() else Pointing { winding: seen.azimuth, altitude: seen.altitude }
    pointing = previous.toward(seen)
    pace = site.mount.seconds_to_move(previous, pointing)
    course.pace = max(course.pace, pace)
    if at > night.dawn or site.skyline.hides(seen) { course.hide(at) }
    course.add(pointing, Conditions {
      is_reachable: site.mount.altitude.allows(seen.altitude),
      is_high: seen.altitude >= high_altitude,
      is_too_fast: pace > 1,
      lowest_lap: (site.mount.azimuth.min - pointing.winding).ceil_div(full_turn),
      highest_lap: (site.mount.azimuth.max - pointing.winding).floor_div(full_turn),
    })
  }

  course
}

fn Course.add(edit self, pointing: Pointing, conditions: Conditions) {
  at = @first + @path.size
  @path.push(pointing)
  if edit @phases.last() is some(phase) and phase.conditions == conditions {
    phase.last = at
  } else {
    @phases.push(Phase { first: at, last: at, conditions })
  }
}

fn Course.hide(edit self, at: Instant) {
  if edit @unseen.last() is some(stretch) and stretch.last == at - 1 {
    stretch.last = at
  } else {
    @unseen.push(Stretch { first: at, last: at })
  }
}

// The first second from `at` on that's behind the skyline or past dawn.
pub fn Course.next_unseen(self, at: Instant) -> Instant {
  max(at, @unseen[@unseen.partition_point(stretch => stretch.last < at)].first)
}

pub fn Course.pointing(self, at: Instant, lap: Int) -> Pointing {
  pointing = @path[at - @first]
  Pointing { ..pointing, winding: pointing.winding + lap * full_turn }
}

// The lap that a mount comes onto, if it moves the short way to where the star stands at `at`.
pub fn Course.nearest_lap(self, at: Instant, from: Pointing) -> Int {
  star = @path[at - @first]
  goal = from.toward(Direction { azimuth: star.azimuth(), altitude: star.altitude })
  (goal.winding - star.winding) / full_turn
}

// The phases that have any of the seconds from `first` to `last`.
pub fn Course.during(self, first: Instant, last: Instant) -> [Phase] {
  if last < first { return @phases[..0] }
  begin = @phases.partition_point(phase => phase.last < first)
  @phases[begin..@phases.partition_point(phase => phase.first <= last)]
}

// The star stands at 30 degrees or higher from `first` to `last`.
pub fn Course.stays_high(self, first: Instant, last: Instant) -> Bool {
  @during(first, last).all(phase => phase.conditions.is_high)
}
