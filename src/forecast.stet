// Says whether a row would be good, which is whole and on time, without following each second.
//
// A repair asks that millions of times. The rules are those of visit.stet, tracking.stet and
// exposure.stet, so a change to them has to be made here too. forecast.tests compares the two,
// which only catches a slip for as long as they're kept apart.
import ./course { Course }
import ./exposure { mount_obstacle }
import ./mount { Mount }
import ./night { Night }
import ./sky { Instant }
import ./visit { State, Target }

// One way to make an exposure: when it starts, and on which lap of the star's course.
data Way { start: Instant, lap: Int }

type Outcome = whole | overwinds | stops

// How the row would leave the telescope, or none if it wouldn't be good. `course` is its star's.
pub fn good_end(mount: Mount, night: Night, course: Course, from: State, target: Target) -> State? {
  ready = max(from.at, target.earliest_start(night))
  if target.seconds > night.dawn - ready { return none }

  way = tracked_way(mount, course, from, target, ready)
    else turned_way(mount, night, course, from, target, ready)
  if way.outcome(course, target) is not :whole { return none }
  if target.start_by is some(deadline) and way.start > deadline { return none }

  at = way.start + target.seconds
  State { at, pointing: course.pointing(at, way.lap), star: target.star }
}

// This is none unless the mount keeps tracking through a wait until `ready`.
fn tracked_way(mount: Mount, course: Course, from: State, target: Target, ready: Instant) -> Way? {
  if ready == from.at or not target.star.is_same_as(try from.star) { return none }

  // The first move is from where the row before left the mount, which rounding can put off course.
  lap = course.nearest_lap(from.at + 1, from.pointing)
  if mount_obstacle(mount, from.pointing, course.pointing(from.at + 1, lap)) is not none {
    return none
  }

  for phase in course.during(from.at + 2, ready) {
    now = phase.conditions
    if not now.is_reachable or now.is_too_fast or not now.allows(lap) { return none }
  }

  way = Way { start: ready, lap }
  if way.outcome(course, target) is :overwinds { none } else { way }
}

// The short way, unless that overwinds and another gets the whole exposure.
fn turned_way(
  mount: Mount,
  night: Night,
  course: Course,
  from: State,
  target: Target,
  ready: Instant,
) -> Way {
  short = catch_up(mount, night, course, from, ready, course.nearest_lap(ready, from.pointing))
  if short.outcome(course, target) is not :overwinds { return short }

  back = if course.pointing(short.start, short.lap).winding > from.pointing.winding {
    -1
  } else {
    1
  }

  // These are in order of length, so the first that's whole has the shortest turn. A star circles
  // at most about once in a night, so a third lap can't make room that the second didn't. `observe`
  // in visit.stet keeps the same order.
  for laps in [back, -back, 2 * back, -2 * back] {
    way = catch_up(mount, night, course, from, ready, short.lap + laps)
    if way.outcome(course, target) is :whole { return way }
  }

  short
}

// Starts at the first second from `ready` by which the mount can have settled, or just past dawn.
fn catch_up(
  mount: Mount,
  night: Night,
  course: Course,
  from: State,
  ready: Instant,
  lap: Int,
) -> Way {
  var start = ready
  while start <= night.dawn {
    goal = course.pointing(start, lap)
    shortfall = mount.seconds_to_turn(from.pointing, goal) - (start - from.at)
    if shortfall <= 0 { return Way { start, lap } }

    // Each second makes up one of the shortfall, and at most `pace` more as the star comes nearer.
    // But if the star came right to the mount, there would be no need to settle.
    to_make_up = shortfall / (course.pace + 1)
    to_meet = mount.seconds_to_move(from.pointing, goal) / course.pace
    start += max(min(to_make_up, to_meet), 1)
  }

  Way { start: night.dawn + 1, lap }
}

// An exposure overwinds if the cables are past their limit where it stops, whatever stops it.
fn Way.outcome(self, course: Course, target: Target) -> Outcome {
  end = @start + target.seconds
  unseen = course.next_unseen(@start)
  for phase in course.during(@start, min(end, unseen)) {
    now = phase.conditions
    if not now.allows(@lap) { return :overwinds }
    if not now.is_reachable or (now.is_too_fast and phase.last > @start) { return :stops }
  }

  if unseen <= end { :stops } else { :whole }
}
