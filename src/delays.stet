// Finds what unwinding turns cost the targets that follow them.
//
// From each such turn, the list is followed a second time, as if the turn had been as quick as the
// short one. The two nights are compared until something, such as a wait, closes the gap.
import ./angles
import ./night { Night }
import ./schedule { Schedule }
import ./site { Site }
import ./sky { Instant }
import ./visit { State, Visit, observe }

// `turns` unwinding turns have added to the delay, and the last was to the visit at `last_turn`.
// Without them, the exposure would begin at `start` and last for `seconds`.
pub data Delay { turns: Int, last_turn: Int, start: Instant, seconds: Int }

// The delay of each visit that has one, by its index.
pub fn find(site: Site, night: Night, schedule: Schedule) -> Map<Int, Delay> {
  uncabled = without_cable_limits(site)
  var delays = Map<Int, Delay>(), ahead = schedule.start, turns = 0, last_turn = 0
  for index, visit in schedule.visits {
    if turns == 0 { ahead = visit.from }
    if visit.unwinds() {
      turns += 1
      last_turn = index
    }

    if turns == 0 { continue }
    sooner = if visit.unwinds() {
      // If the cable limit cut the real exposure short, it cuts this one at the same time.
      observe(uncabled, Night { ..night, dawn: visit.end().at }, ahead, visit.target)
    } else {
      observe(site, night, ahead, visit.target)
    }

    if is_better(sooner, visit) {
      start = sooner.exposure.start
      delays[index] = Delay { turns, last_turn, start, seconds: sooner.exposure.seconds() }
    }

    // Time that's gained by losing an exposure, say of a target that hadn't risen yet, isn't time
    // that the unwinding took.
    ahead = on_same_lap(sooner.end(), visit.end())
    if ahead.at >= visit.end().at or sooner.exposure.seconds() < visit.exposure.seconds() {
      turns = 0
    }
  }

  delays
}

fn is_better(sooner: Visit, actual: Visit) -> Bool {
  gain = sooner.exposure.seconds() - actual.exposure.seconds()
  gain > 0
    or (gain == 0 and not actual.is_skipped() and sooner.exposure.start < actual.exposure.start)
}

fn without_cable_limits(take site: Site) -> Site {
  site.mount.azimuth.min = Int.min_value()
  site.mount.azimuth.max = Int.max_value()
  site
}

// Adds whole turns to a winding, to bring it nearest to the real mount's.
fn on_same_lap(take state: State, actual: State) -> State {
  winding = actual.pointing.winding
  state.pointing.winding = winding + angles.shortest_turn(winding, state.pointing.azimuth())
  state
}
