// Holds each row of a repaired list to its time, so that it can't run early if another is dropped.
//
// A pin isn't always free. The short way is judged at `not_before`, so a pin can send the mount the
// other way round, and change the rest of the night. That's why pins are tried before they're kept.
import ./clear { is_clear_throughout }
import ./night { Night }
import ./repair { Entry, Repair, is_version_of }
import ./schedule { Schedule }
import ./site { Site }
import ./sky { Instant }

// `withheld` has the places of the rows that went without a pin, since it would upset the night.
pub data Pinned { entries: List<Entry>, withheld: List<Int> }

// The repair's rows, each with its start's minute or second as its `not_before`. The mount is
// parked until `start`.
pub fn pin(site: Site, night: Night, start: Instant, repair: Repair) -> Pinned {
  // The rows and their order are the same, and a row can only have got a later `not_before`.
  claim result.entries.size == repair.entries.size and every i, entry in result.entries {
    entry.row == repair.entries[i].row and is_version_of(entry.target, repair.entries[i].target)
  }

  // Each row is pinned, or else it's unchanged and is named as withheld.
  claim every i, visit in follow(site, night, start, repair.entries).visits {
    if result.withheld.has(i) {
      identical(result.entries[i], repair.entries[i])
    } else {
      is_pinned(site, night, result.entries[i], repair.entries[i], visit.exposure.start)
    }
  }

  // A list that passed still does, and no row loses any time.
  claim if follow(site, night, start, repair.entries).is_as_planned() {
    follow(site, night, start, result.entries).is_as_planned()
  }

  claim every i, visit in follow(site, night, start, result.entries).visits {
    was = follow(site, night, start, repair.entries).visits[i].exposure.start
    if repair.set_aside.is_empty() {
      visit.exposure.start == was
    } else {
      visit.exposure.start <= was
    }
  }

  // However early a pinned row comes to run, its star is clear. Only a row whose pin is withheld or
  // would be before noon goes without.
  claim if follow(site, night, start, repair.entries).is_as_planned() {
    every i, visit in follow(site, night, start, result.entries).visits {
      result.withheld.has(i)
        or if visit.target.not_before is some(held) {
          is_clear_throughout(site, visit.target.star, held, visit.exposure.start)
        } else {
          minute_of(night, visit.exposure.start) < night.noon
        }
    }
  }

  unpinned = follow(site, night, start, repair.entries)
  starts = unpinned.visits.map(visit => visit.exposure.start)
  pinner = Pinner {
    site,
    night,
    start,
    starts,
    may_start_sooner: not repair.set_aside.is_empty(),
    wanted: List.filled_by(starts.size, i => with_pin(site, night, repair.entries[i], starts[i])),
  }

  var pinned = Pinned { entries: repair.entries, withheld: [] }
  pinner.pin_rows(0, starts.size, edit pinned)
  pinned
}

// The `not_before` is the minute in which the row starts, unless it was already later than that, or
// the minute begins before noon. It's the start itself if the star isn't clear from then on.
spec fn is_pinned(site: Site, night: Night, new: Entry, was: Entry, starts_at: Instant) -> Bool {
  minute = minute_of(night, starts_at)
  if was.target.not_before is none and minute < night.noon { return identical(new, was) }
  earliest = max(minute, was.target.not_before else minute)
  is_clear = is_clear_throughout(site, was.target.star, earliest, starts_at)
  new.target.not_before is some(at) and at == if is_clear { earliest } else { starts_at }
}

spec fn minute_of(night: Night, at: Instant) -> Int {
  (at + night.utc_offset).floor_div(60) * 60 - night.utc_offset
}

fn follow(site: Site, night: Night, start: Instant, entries: [Entry]) -> Schedule {
  claim result.start.at == start and result.visits.size == entries.size
  claim every i, visit in result.visits {
    identical(visit.target, entries[i].target) and visit.is_sound(site, night)
  }

  schedule.follow(site, night, start, entries.map(entry => entry.target))
}

fn with_pin(site: Site, night: Night, take entry: Entry, starts_at: Instant) -> Entry {
  at = night.whole_minute(starts_at)

  // A `not_before` is never made earlier, and one before noon would be read as the next day's.
  if at >= (entry.target.not_before else night.noon) { entry.target.not_before = at }

  // If a row before it is dropped, it can start at any second from its `not_before` on.
  if entry.target.not_before is some(held)
      and not clear.stays_clear(site, entry.target.star, held, starts_at) {
    entry.target.not_before = starts_at
  }

  entry
}

type Pinner {
  site: Site,
  night: Night,
  start: Instant,
  starts: List<Instant>,   // When each row starts without any pins.
  may_start_sooner: Bool,  // A list that needed no repair has to keep its times.
  wanted: List<Entry>,     // Each row with its pin.
}

// Pins the rows from `first` up to `end`. A try follows the whole night, and few pins are at fault,
// so they're all tried together, and then by halves.
fn Pinner.pin_rows(self, first: Int, end: Int, edit pinned: Pinned) {
  proved require 0 <= first <= end <= pinned.entries.size
    and pinned.entries.size == @wanted.size
    and pinned.entries.size == @starts.size
  proved require every place in pinned.withheld { place < first }
  claim pinned.entries.size == old pinned.entries.size
  claim every place in pinned.withheld { place < end }
  claim every i in 0..first { pinned.withheld.has(i) == (old pinned.withheld).has(i) }
  claim every i, entry in pinned.entries {
    gets_pin = first <= i < end and not pinned.withheld.has(i)
    identical(entry, if gets_pin { @wanted[i] } else { (old pinned.entries)[i] })
  }

  claim identical(pinned.entries, old pinned.entries) or @keeps_night(pinned.entries)

  tried = pinned.entries[..first] + @wanted[first..end] + pinned.entries[end..]
  if @keeps_night(tried) {
    pinned.entries = tried
  } else if end - first == 1 {
    pinned.withheld.push(first)
  } else if end - first > 1 {
    middle = (first + end) / 2
    @pin_rows(first, middle, edit pinned)
    @pin_rows(middle, end, edit pinned)
  }
}

fn Pinner.keeps_night(self, entries: [Entry]) -> Bool {
  followed = follow(@site, @night, @start, entries)
  for place, visit in followed.visits {
    shift = visit.exposure.start - @starts[place]
    if shift > 0 or (shift < 0 and not @may_start_sooner) { return false }
  }

  followed.is_as_planned()
}
