// Holds each row of a repaired list to its time, so that it can't run early if another is dropped.
//
// A pin isn't always free. The short way is judged at `not_before`, so a pin can send the mount the
// other way round, and change the rest of the night. That's why pins are tried before they're kept.
import ./night { Night }
import ./repair { Entry, Repair }
import ./schedule
import ./site { Site }
import ./sky { Instant }

// `withheld` has the places of the rows that went without a pin, since it would upset the night.
pub data Pinned { entries: List<Entry>, withheld: List<Int> }

// The repair's rows, each with its start's minute as its `not_before`. The mount is parked until
// `start`.
pub fn pin(site: Site, night: Night, start: Instant, repair: Repair) -> Pinned {
  unpinned = schedule.follow(site, night, start, repair.entries.map(entry => entry.target))
  starts = unpinned.visits.map(visit => visit.exposure.start)
  pinner = Pinner {
    site,
    night,
    start,
    starts,
    may_start_sooner: not repair.set_aside.is_empty(),
    wanted: List.filled_by(starts.size, i => with_pin(night, repair.entries[i], starts[i])),
  }

  var pinned = Pinned { entries: repair.entries, withheld: [] }
  pinner.pin_rows(0, starts.size, edit pinned)
  pinned
}

fn with_pin(night: Night, take entry: Entry, starts_at: Instant) -> Entry {
  at = night.whole_minute(starts_at)

  // A `not_before` is never made earlier, and one before noon would be read as the next day's.
  if at >= (entry.target.not_before else night.noon) { entry.target.not_before = at }
  entry
}

type Pinner {
  site: Site,
  night: Night,
  start: Instant,
  starts: List<Instant>,   // When each row starts without any pins.
  may_start_sooner: Bool,  // A list that needed no repair has to keep its times.
  wanted: List<Entry>,     // Each row with its pin.
}

// Pins the rows from `first` up to `end`. A try follows the whole night, and few pins are at fault,
// so they're all tried together, and then by halves.
fn Pinner.pin_rows(self, first: Int, end: Int, edit pinned: Pinned) {
  tried = pinned.entries[..first] + @wanted[first..end] + pinned.entries[end..]
  if @keeps_night(tried) {
    pinned.entries = tried
  } else if end - first == 1 {
    pinned.withheld.push(first)
  } else if end - first > 1 {
    middle = (first + end) / 2
    @pin_rows(first, middle, edit pinned)
    @pin_rows(middle, end, edit pinned)
  }
}

fn Pinner.keeps_night(self, entries: [Entry]) -> Bool {
  followed = schedule.follow(@site, @night, @start, entries.map(entry => entry.target))
  for place, visit in followed.visits {
    shift = visit.exposure.start - @starts[place]
    if shift > 0 or (shift < 0 and not @may_start_sooner) { return false }
  }

  followed.is_as_planned()
}
