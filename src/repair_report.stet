// Says what became of each row that a repair set aside, and what pinning did.
import parallel
import printf
import ./clear
import ./inputs { Inputs }
import ./new_list { NewList }
import ./night { Night }
import ./visit { Target }

// The lines that follow the new list's own report.
pub fn write(given: Inputs, new: NewList) -> Text {
  fates = fates_of_rows(given, new)
  pinning = new.pinning else return fates
  "{fates}Pinned {pinning.rows_changed.with_noun("row", "rows")}.\n"
}

// The lines for standard error.
pub fn warnings(new: NewList) -> List<LogLine> {
  pinning = new.pinning else return []
  pinning.withheld.map(place => pin_withheld(place))
}

fn fates_of_rows(given: Inputs, new: NewList) -> Text {
  if new.set_aside.is_empty() { return "Nothing to repair.\n" }

  lines = parallel.map(new.set_aside, row => {
    target = given.targets[row]
    fate = describe_place(given.night, new, row) else describe_left_out(given, target)
    "Row {row + 1} {printf.replace_control_chars(target.name)}: {fate}\n"
  })

  lines.join("")
}

// This is none if the row isn't in the new list.
fn describe_place(night: Night, new: NewList, row: Int) -> Text? {
  place = try new.entries.find_where(entry => entry.row == row)
  if not new.held_back.has(row) { return "now #{place + 1}." }
  not_before = new.entries[place].target.not_before else panic("pinning drops no not_before")
  "now #{place + 1}, with not_before {night.clock(not_before)}."
}

fn describe_left_out(given: Inputs, target: Target) -> Text {
  night = given.night
  from = max(given.start, target.earliest_start(night))
  stretch = clear.longest_stretch(given.site, target.star, from, night.dawn)
    else return "left out. It's never clear from {night.clock(from)} on."
  "left out. It's clear for longest from {night.clock(stretch.first)} "
    + "to {night.clock(stretch.last)} ({stretch.last - stretch.first} s)."
}

fn pin_withheld(place: Int) -> LogLine {
  "#{place + 1} isn't pinned, since that would upset the night's plan"
}
