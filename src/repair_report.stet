// Says what became of each row that a repair set aside.
import parallel
import printf
import ./clear
import ./night { Night }
import ./repair { Repair }
import ./site { Site }
import ./sky { Instant }
import ./visit { Target }

// `targets` is the old list, and the mount is parked until `start`.
pub fn write(site: Site, night: Night, start: Instant, targets: [Target], repair: Repair) -> Text {
  if repair.set_aside.is_empty() { return "Nothing to repair.\n" }

  lines = parallel.map(repair.set_aside, row => {
    fate = put_back(night, targets, repair, row) else left_out(site, night, start, targets[row])
    "Row {row + 1} {printf.replace_control_chars(targets[row].name)}: {fate}\n"
  })

  lines.join("")
}

// This is none if the row isn't in the new list.
fn put_back(night: Night, targets: [Target], repair: Repair, row: Int) -> Text? {
  place = try repair.entries.find_where(entry => entry.row == row)
  not_before = repair.entries[place].new_not_before(targets) else return "now #{place + 1}."
  "now #{place + 1}, with not_before {night.clock(not_before)}."
}

fn left_out(site: Site, night: Night, start: Instant, target: Target) -> Text {
  from = max(start, target.earliest_start(night))
  stretch = clear.longest_stretch(site, target.star, from, night.dawn)
    else return "left out. It's never clear from {night.clock(from)} on."
  "left out. It's clear for longest from {night.clock(stretch.first)} "
    + "to {night.clock(stretch.last)} ({stretch.last - stretch.first} s)."
}
