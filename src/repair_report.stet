// Says what became of each row that a repair set aside, and how many rows were pinned.
import parallel
import printf
import ./clear
import ./night { Night }
import ./repair { Entry, Repair }
import ./site { Site }
import ./sky { Instant }
import ./visit { Target }

// `targets` is the old list, and the mount is parked until `start`. `written` has the repair's rows
// as they are in the new list, with any pins.
pub fn write(
  site: Site,
  night: Night,
  start: Instant,
  targets: [Target],
  repair: Repair,
  written: [Entry],
) -> Text {
  if repair.set_aside.is_empty() { return "Nothing to repair.\n" }

  lines = parallel.map(repair.set_aside, row => {
    fate =
      put_back(night, targets, repair, written, row) else left_out(site, night, start, targets[row])
    "Row {row + 1} {printf.replace_control_chars(targets[row].name)}: {fate}\n"
  })

  lines.join("")
}

// This is none if the row isn't in the new list.
fn put_back(night: Night, targets: [Target], repair: Repair, written: [Entry], row: Int) -> Text? {
  place = try repair.entries.find_where(entry => entry.row == row)
  if repair.entries[place].new_not_before(targets) is none { return "now #{place + 1}." }
  not_before = written[place].target.not_before else panic("pinning drops no not_before")
  "now #{place + 1}, with not_before {night.clock(not_before)}."
}

fn left_out(site: Site, night: Night, start: Instant, target: Target) -> Text {
  from = max(start, target.earliest_start(night))
  stretch = clear.longest_stretch(site, target.star, from, night.dawn)
    else return "left out. It's never clear from {night.clock(from)} on."
  "left out. It's clear for longest from {night.clock(stretch.first)} "
    + "to {night.clock(stretch.last)} ({stretch.last - stretch.first} s)."
}

pub fn count_pins(repair: Repair, written: [Entry]) -> Text {
  var count = 0
  for place, entry in written {
    if entry.target.not_before != repair.entries[place].target.not_before { count += 1 }
  }

  "Pinned {count.with_noun("row", "rows")}.\n"
}
