// The terms that the search's claims use, and the lemmas that prove them. None of this runs.
part of repair

// Starting at `from`, each row is good, and takes the telescope from one of the states to the next.
spec fn Planner.is_forecast(self, from: State, entries: [Entry], states: [State]) -> Bool {
  states.size == entries.size + 1 and identical(states[0], from) and every i, entry in entries {
    @good_end(states[i], entry) returns _
      and identical(@good_end(states[i], entry), some(states[i + 1]))
  }
}

// The series rule. `was` is the forecast of the rows `before`, and those `after` begin at `from`.
// Each series row of `before` is in `after`, where it ends no later, and so starts no later.
spec fn Planner.delays_no_series(
  self,
  before: [Entry],
  was: [State],
  from: State,
  after: [Entry],
) -> Bool {
  was.size == before.size + 1 and every now: [State] {
    if @is_forecast(from, after, now) {
      every i, entry in before {
        if @in_series.get(entry.row) == true {
          any j in 0..after.size {
            identical(after[j], entry) and now[j + 1].at <= was[i + 1].at
          }
        }
      }
    }
  }
}

// `fitted` is a version of the row that's good just before the rest, and delays no series there.
spec fn Planner.fits(self, rest: Rest, entry: Entry, fitted: Entry) -> Bool {
  fitted.row == entry.row
    and is_version_of(fitted.target, entry.target)
    and @good_end(rest.states[0], fitted) returns _
    and @good_end(rest.states[0], fitted) is some(end)
    and @delays_no_series(rest.entries, rest.states, end, rest.entries)
}

// If `after` begins with the same `count` rows as the list, those end just as they did.
proof fn Planner.forecasts_agree(self, list: Rest, after: [Entry], count: Int) {
  require @is_forecast(@parked, list.entries, list.states)
  require 0 <= count <= min(list.entries.size, after.size)
    and every i in 0..count { identical(after[i], list.entries[i]) }
  claim every now: [State] {
    if @is_forecast(@parked, after, now) {
      every i in 0..=count { identical(now[i], list.states[i]) }
    }
  }

  if count > 0 { @forecasts_agree(list, after, count - 1) }
}

// A row that fits before the rest delays no series in the whole list, since the rows ahead of it
// don't move.
proof fn Planner.fit_delays_no_series(self, list: Rest, place: Int, entry: Entry, fitted: Entry) {
  require @is_forecast(@parked, list.entries, list.states)
  require 0 <= place <= list.entries.size and @fits(list.from(place), entry, fitted)

  spec after = list.entries[..place] + [fitted] + list.entries[place..]
  claim @delays_no_series(list.entries, list.states, @parked, after)

  @forecasts_agree(list, after, place)
  prove every now: [State] {
    if @is_forecast(@parked, after, now) {
      @is_forecast(now[place + 1], list.entries[place..], now[place + 1..])
    }
  }
}
