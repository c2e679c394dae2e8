// Finds what unwinding turns cost the targets that follow them.
//
// From each such turn, the list is followed a second time, as if the turn had been as quick as the
// short one. The two nights are compared until something, such as a wait, closes the gap.
import ./angles
import ./exposure { clears_skyline }
import ./night { Night }
import ./schedule { Schedule }
import ./site { Site, without_cable_limits }
import ./sky { Instant }
import ./tracking { Tracker }
import ./visit { State, Target, Visit, observe }

// `turns` unwinding turns have added to the delay, and the last was to the visit at `last_turn`.
// Without them, the exposure would begin at `start` and last for `seconds`.
pub data Delay { turns: Int, last_turn: Int, start: Instant, seconds: Int }

// The delay of each visit that has one, by its index.
pub fn find(site: Site, night: Night, schedule: Schedule) -> Map<Int, Delay> {
  proved require every visit in schedule.visits {
    visit.end().at <= night.dawn or visit.is_skipped()
  }

  claim every index, delay in result { delay.is_fair(site, night, schedule.visits, index) }

  var delays = Map<Int, Delay>(), ahead = schedule.start, turns = 0, last_turn = 0
  var tracker = Tracker(site)
  for index, visit in schedule.visits {
    invariant turns == 0 or blames_unwindings(schedule.visits[..index], turns, last_turn)

    if visit.unwinds() {
      // Earlier unwindings only count if they add to what this one costs.
      alone = revisit(edit tracker, night, visit.from, visit)
      if turns == 0 or not is_better(revisit(edit tracker, night, ahead, visit), alone) {
        ahead = visit.from
        turns = 0
      }

      turns += 1
      last_turn = index
    }

    if turns == 0 { continue }
    sooner = revisit(edit tracker, night, ahead, visit)
    if sooner.is_skipped() and visit.is_skipped() { continue }

    // The gap has closed, or the quicker night loses an exposure, say of a target that hadn't risen
    // yet. Time that's gained in that way isn't time that the unwinding took.
    if not is_better(sooner, visit) {
      turns = 0
      continue
    }

    prove can_expose(site, night, visit.target, sooner.exposure.start, sooner.exposure.seconds())
    start = sooner.exposure.start
    delays[index] = Delay { turns, last_turn, start, seconds: sooner.exposure.seconds() }

    // The quick turn unwinds the cables as the real one did. At other times the two mounts may be
    // far apart, if one has skipped a target, and each keeps its own winding.
    ahead = if visit.unwinds() { on_same_lap(sooner.end(), visit.end()) } else { sooner.end() }
  }

  delays
}

// What the quicker night does about the same target, having come to it from `ahead`.
fn revisit(edit tracker: Tracker, night: Night, ahead: State, actual: Visit) -> Visit {
  // Only a turn is made quicker, so tracking has to stay within the cables' limits.
  if tracker.keep_tracking(night, ahead, actual.target) is some(tracked) { return tracked }
  if not actual.unwinds() { return observe(tracker.site, night, ahead, actual.target) }

  // If the cable limit cut the real exposure short, it cuts this one at the same time.
  until_end = Night { ..night, dawn: actual.end().at }
  observe(without_cable_limits(tracker.site), until_end, ahead, actual.target)
}

// A delay is only blamed on turns that did unwind, and what it says was lost could have been had:
// an exposure that's longer, or as long and sooner.
pub spec fn Delay.is_fair(self, site: Site, night: Night, visits: [Visit], index: Int) -> Bool {
  actual = visits.get(index) else return false
  gain = @seconds - max(actual.exposure.path.size - 1, 0)
  blames_unwindings(visits[..index + 1], @turns, @last_turn)
    and can_expose(site, night, actual.target, @start, @seconds)
    and (gain > 0 or (gain == 0 and @start < actual.exposure.start))
}

spec fn blames_unwindings(so_far: [Visit], turns: Int, last_turn: Int) -> Bool {
  1 <= turns <= so_far.count(visit => has_unwound(visit))
    and 0 <= last_turn < so_far.size
    and every i in last_turn..so_far.size { has_unwound(so_far[i]) == (i == last_turn) }
}

spec fn has_unwound(visit: Visit) -> Bool {
  visit.unwinding is not none and visit.exposure.path.size >= 2
}

spec fn can_expose(site: Site, night: Night, target: Target, start: Instant, seconds: Int) -> Bool {
  1 <= seconds <= target.seconds
    and max(night.dusk, target.not_before else night.dusk) <= start
    and start + seconds <= night.dawn
    and every at in start..=start + seconds { clears_skyline(site, target.star, at) }
}

// The exposure is longer, or as long and sooner. Coming later, to a target that has risen by then,
// doesn't count.
fn is_better(sooner: Visit, actual: Visit) -> Bool {
  gain = sooner.exposure.seconds() - actual.exposure.seconds()
  starts_sooner = sooner.exposure.start < actual.exposure.start
  if gain > 0 { return starts_sooner or sooner.from.at < actual.from.at }
  gain == 0 and not actual.is_skipped() and starts_sooner
}

// Adds whole turns to a winding, to bring it nearest to the real mount's.
fn on_same_lap(take state: State, actual: State) -> State {
  winding = actual.pointing.winding
  state.pointing.winding = winding + angles.shortest_turn(winding, state.pointing.azimuth())
  state
}
