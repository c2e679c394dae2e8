// Reorders a list that fails, and holds rows back or leaves them out, so that it passes. The
// steps are numbered as in README.md, and the search's proof is in repair_proof.stet.
import parallel
import ./course { Course }
import ./forecast
import ./mount { Mount }
import ./night { Night, minute }
import ./schedule
import ./site { Site }
import ./sky { Instant }
import ./visit { State, Target }

part repair_proof

// A row of the new list. `row` is its index in the old one.
pub data Entry { row: Int, target: Target }

// This is none unless the repair gave the row one. `targets` is the old list.
pub fn Entry.new_not_before(self, targets: [Target]) -> Instant? {
  if @target.not_before == targets[@row].not_before { none } else { @target.not_before }
}

// `set_aside` has the rows that weren't kept at first, in order, even if they were put back.
pub data Repair { entries: List<Entry>, set_aside: List<Int> }

// The mount is parked until `start`.
pub fn plan(site: Site, night: Night, start: Instant, targets: [Target]) -> Repair {
  claim are_drawn_from(result.entries, targets)

  // No row goes missing without a word.
  claim every row in 0..targets.size { has_row(result.entries, row) or result.set_aside.has(row) }

  // A list that passes stays as it is.
  claim if schedule.follow(site, night, start, targets).is_as_planned() {
    result.set_aside.is_empty()
      and result.entries.size == targets.size
      and every row, entry in result.entries {
        entry.row == row and identical(entry.target, targets[row])
      }
  }

  rows = List.filled_by(targets.size, row => Entry { row, target: targets[row] })
  if schedule.follow(site, night, start, targets).is_as_planned() {
    return Repair { entries: rows, set_aside: [] }
  }

  planner = Planner {
    mount: site.mount,
    night,
    parked: State { at: start, pointing: site.mount.parked },
    courses: parallel.map(targets, each => Course(site, night, each.star, max(start, night.dusk))),
    in_series: List.filled_by(targets.size, row => is_series_row(targets, row)),
  }

  var entries = planner.keep_what_works(rows)
  aside = rows.filter(entry => not entries.any(kept => kept.row == entry.row))
  queue = aside.sorted_by(entry => entry.target.start_by is none)
  spec kept = entries
  for done, entry in queue {
    invariant every entry in kept { has_row(entries, entry.row) }
    invariant every i in done..queue.size { not has_row(entries, queue[i].row) }

    planner.put_back(entry, edit entries)
  }

  Repair { entries, set_aside: aside.map(entry => entry.row) }
}

// Each entry is a row of the old list, and no row is there twice.
spec fn are_drawn_from(entries: [Entry], targets: [Target]) -> Bool {
  (every entry in entries {
    0 <= entry.row < targets.size and is_version_of(entry.target, targets[entry.row])
  }) and are_distinct(entries)
}

spec fn are_distinct(entries: [Entry]) -> Bool {
  every i in 0..entries.size {
    every j in 0..i { entries[i].row != entries[j].row }
  }
}

spec fn has_row(entries: [Entry], row: Int) -> Bool {
  any entry in entries { entry.row == row }
}

// Nothing has changed, except that it may have a later `not_before`.
pub spec fn is_version_of(new: Target, written: Target) -> Bool {
  identical(
    (new.name, new.star, new.seconds, new.start_by),
    (written.name, written.star, written.seconds, written.start_by),
  )
    and if written.not_before is some(had) {
      new.not_before is some(at) and at >= had
    } else {
      true
    }
}

// The row has a `not_before` in the old list, and so does another there with the same coordinates.
fn is_series_row(targets: [Target], row: Int) -> Bool {
  if targets[row].not_before is none { return false }
  for other, target in targets {
    if other != row
        and target.not_before is not none
        and target.star.is_same_as(targets[row].star) {
      return true
    }
  }

  false
}

// `courses` and `in_series` have an item for each row of the old list.
type Planner {
  mount: Mount,
  night: Night,
  parked: State,
  courses: List<Course>,
  in_series: List<Bool>,
}

// How the row leaves the telescope, or none if it isn't good.
fn Planner.good_end(self, from: State, entry: Entry) -> State? {
  forecast.good_end(@mount, @night, @courses[entry.row], from, entry.target)
}

// The telescope before each row of a list that passes, and after the last.
fn Planner.states(self, entries: [Entry]) -> List<State> {
  claim @is_forecast(@parked, entries, result)

  var states: List<State> = [@parked]
  for place, entry in entries {
    states.push(@good_end(states[place], entry) else panic("each row of the new list is good"))
  }

  states
}

// Step 1: each row goes at the end if it's good there, or if it can make room.
fn Planner.keep_what_works(self, rows: [Entry]) -> List<Entry> {
  proved require every row, entry in rows { entry.row == row }
  claim are_distinct(result)
  claim every entry in result {
    0 <= entry.row < rows.size and identical(entry, rows[entry.row])
  }

  var kept = List<Entry>()
  for entry in rows {
    place = @room_for(entry, kept) else continue
    kept.truncate(place)
    kept.push(entry)
  }

  kept
}

// How many of the kept rows can stay, if this one is to be good after them.
fn Planner.room_for(self, entry: Entry, kept: [Entry]) -> Int? {
  states = @states(kept)
  var place = kept.size
  while @good_end(states[place], entry) is none {
    if entry.target.start_by is none or place == 0 { return none }
    place -= 1
    if kept[place].target.start_by is not none { return none }
  }

  place
}

// Step 2: the row goes back in if some place serves. Before it's left out, step 4 searches the idle
// time.
fn Planner.put_back(self, entry: Entry, edit entries: List<Entry>) {
  claim identical(entries, old entries) or any place in 0..entries.size {
    entries[place].row == entry.row
      and is_version_of(entries[place].target, entry.target)
      and identical(entries[..place] + entries[place + 1..], old entries)
  }

  // By the forecast, no series row that was there starts any later.
  claim @delays_no_series(old entries, @states(old entries), @parked, entries)

  list = Rest { entries, states: @states(entries) }
  proof @forecasts_agree(list, entries, entries.size)
  (place, fitted) =
    @find_place(list, entry, :one_try) else @find_place(list, entry, :idle_time) else return
  proof @fit_delays_no_series(list, place, entry, fitted)
  entries.insert(place, fitted)
}

// The rows from some place in the new list on, and the telescope before each and after the last.
// From place 0, that's the whole list.
data Rest { entries: [Entry], states: [State] } where states.size == entries.size + 1

// How hard each place is searched. Where the one try harms another row, a later minute may not,
// since it can wind the cables another way.
type Search = one_try | idle_time

// What's asked of the row that's being put back, beyond being whole and on time.
type Demand = stays_high | nothing_more

// Step 3: any place where the star stays high comes before one where it doesn't.
fn Planner.find_place(self, list: Rest, entry: Entry, search: Search) -> (Int, Entry)? {
  @latest_place(list, entry, search, :stays_high)
    else @latest_place(list, entry, search, :nothing_more)
}

// The latest place that serves, and the version of the row that fits there.
fn Planner.latest_place(
  self,
  list: Rest,
  entry: Entry,
  search: Search,
  demand: Demand,
) -> (Int, Entry)? {
  claim if result is some((place, fitted)) {
    0 <= place <= list.entries.size and @fits(list.from(place), entry, fitted)
  }

  for place in reverse 0..list.states.size {
    found = match search {
      :one_try => @fit_in_one_try(list.from(place), entry, demand)
      :idle_time => @fit_in_idle_time(list.from(place), entry, demand)
    }

    if found is some(fitted) { return (place, fitted) }
  }

  none
}

fn Rest.from(self, place: Int) -> Rest {
  Rest { entries: @entries[place..], states: @states[place..] }
}

// The first version of the row that's good just before the rest, unless it harms one of them.
fn Planner.fit_in_one_try(self, rest: Rest, entry: Entry, demand: Demand) -> Entry? {
  claim if result is some(fitted) { @fits(rest, entry, fitted) }

  (version, end) = try @first_good_version(rest.states[0], entry, demand)
  if @is_unharmed(rest, end) { version } else { none }
}

// Step 4: the first version of the row that's good just before the rest, and harms none of them. An
// exposure that's begun at its `not_before` has to end by the time that the next row now starts.
fn Planner.fit_in_idle_time(self, rest: Rest, take entry: Entry, demand: Demand) -> Entry? {
  claim if result is some(fitted) { @fits(rest, old entry, fitted) }

  next = try rest.entries.first()
  next_start = rest.states[1].at - next.target.seconds
  for at in @first_minute(rest.states[0], entry)..next_start by minute {
    if entry.target.seconds > next_start - at { break }
    entry.target.not_before = at
    end = @demanded_end(rest.states[0], entry, demand) else continue
    if @is_unharmed(rest, end) { return entry }
  }

  none
}

// The row as it's written if that's good, and otherwise with the earliest `not_before` that makes
// it so. It comes with how it leaves the telescope.
fn Planner.first_good_version(
  self,
  from: State,
  take entry: Entry,
  demand: Demand,
) -> (Entry, State)? {
  claim if result is some((version, end)) {
    version.row == (old entry).row
      and is_version_of(version.target, (old entry).target)
      and identical(@good_end(from, version), some(end))
  }

  if @demanded_end(from, entry, demand) is some(end) { return (entry, end) }

  first = @first_minute(from, entry)
  for at in first..=min(entry.target.start_by else @night.dawn, @night.dawn) by minute {
    entry.target.not_before = at
    if @demanded_end(from, entry, demand) is some(end) { return (entry, end) }
  }

  none
}

// The first `not_before` that's worth a try. A minute that's no later than the row could start
// anyway would change nothing.
fn Planner.first_minute(self, from: State, entry: Entry) -> Instant {
  @night.next_minute(max(from.at, entry.target.earliest_start(@night)))
}

fn Planner.demanded_end(self, from: State, entry: Entry, demand: Demand) -> State? {
  end = try @good_end(from, entry)
  is_met = match demand {
    :stays_high => @courses[entry.row].stays_high(end.at - entry.target.seconds, end.at)
    :nothing_more => true
  }

  if is_met { end } else { none }
}

// If they're begun from here instead, the rows are still good, and none in a series starts later. A
// good row's exposure is whole, so it starts later just if it ends later.
fn Planner.is_unharmed(self, rest: Rest, from: State) -> Bool {
  claim if result {
    @delays_no_series(rest.entries, rest.states, from, rest.entries)
  }

  var state = from
  for i, entry in rest.entries {
    invariant @delays_no_series(rest.entries[..i], rest.states[..i + 1], from, rest.entries)
    invariant every states: [State] {
      if @is_forecast(from, rest.entries, states) { identical(states[i], state) }
    }

    state = @good_end(state, entry) else return false
    if @in_series[entry.row] and state.at > rest.states[i + 1].at { return false }
  }

  true
}
