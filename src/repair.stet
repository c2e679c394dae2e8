// Reorders a list that fails, and holds rows back or leaves them out, so that it passes.
import parallel
import ./course { Course }
import ./forecast
import ./mount { Mount }
import ./night { Night }
import ./schedule
import ./site { Site }
import ./sky { Instant }
import ./visit { State, Target }

// A row of the new list. `row` is its index in the old one.
pub data Entry { row: Int, target: Target }

// `set_aside` has the rows that weren't kept at first, in order, even if they were put back.
pub data Repair { entries: List<Entry>, set_aside: List<Int> }

// The mount is parked until `start`.
pub fn plan(site: Site, night: Night, start: Instant, targets: [Target]) -> Repair {
  rows = List.filled_by(targets.size, row => Entry { row, target: targets[row] })
  if schedule.follow(site, night, start, targets).is_as_planned() {
    return Repair { entries: rows, set_aside: [] }
  }

  planner = Planner {
    mount: site.mount,
    night,
    parked: State { at: start, pointing: site.mount.parked },
    courses: parallel.map(targets, each => Course(site, night, each.star, max(start, night.dusk))),
  }

  entries = planner.keep_what_works(rows)
  aside = rows.filter(entry => not entries.any(kept => kept.row == entry.row))
  Repair { entries, set_aside: aside.map(entry => entry.row) }
}

// `courses` has one for each row of the old list.
type Planner { mount: Mount, night: Night, parked: State, courses: List<Course> }

// How the row leaves the telescope, or none if it isn't good.
fn Planner.good_end(self, from: State, entry: Entry) -> State? {
  forecast.good_end(@mount, @night, @courses[entry.row], from, entry.target)
}

// The telescope before each row of a list that passes, and after the last.
fn Planner.states(self, entries: [Entry]) -> List<State> {
  var states: List<State> = [@parked]
  for place, entry in entries {
    states.push(@good_end(states[place], entry) else panic("each row of the new list is good"))
  }

  states
}

fn Planner.keep_what_works(self, rows: [Entry]) -> List<Entry> {
  var kept = List<Entry>()
  for entry in rows {
    place = @room_for(entry, kept) else continue
    kept.truncate(place)
    kept.push(entry)
  }

  kept
}

// How many of the kept rows can stay, if this one is to be good after them.
fn Planner.room_for(self, entry: Entry, kept: [Entry]) -> Int? {
  states = @states(kept)
  var place = kept.size
  while @good_end(states[place], entry) is none {
    if entry.target.start_by is none or place == 0 { return none }
    place -= 1
    if kept[place].target.start_by is not none { return none }
  }

  place
}
