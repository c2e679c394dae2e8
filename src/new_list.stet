// The list that a repair writes, and what was done to get it.
import ./inputs { Inputs }
import ./list_writer { Pick }
import ./pins
import ./repair { Entry }

// `set_aside` and `held_back` have indexes in the old list.
pub data NewList {
  entries: List<Entry>,  // The rows as they're written, with any pins.
  set_aside: List<Int>,  // The rows that the repair didn't keep at first.
  held_back: List<Int>,  // The rows that got a `not_before` from the repair, and not just a pin.
  pinning: Pinning? = none,
}

// `withheld` has the places in the new list of the rows that went without their pins.
pub data Pinning { rows_changed: Int, withheld: List<Int> }

pub fn plan(given: Inputs, should_pin: Bool) -> NewList {
  repaired = repair.plan(given.site, given.night, given.start, given.targets)
  held_back = repaired.entries.filter(entry => entry.new_not_before(given.targets) is not none)
  unpinned = NewList {
    entries: repaired.entries,
    set_aside: repaired.set_aside,
    held_back: held_back.map(entry => entry.row),
  }

  if not should_pin { return unpinned }

  pinned = pins.pin(given.site, given.night, given.start, repaired)
  rows_changed = pinned.entries.count(entry => not repaired.entries.has(entry))
  pinning = Pinning { rows_changed, withheld: pinned.withheld }
  NewList { ..unpinned, entries: pinned.entries, pinning }
}

pub fn NewList.to_csv(self, given: Inputs) -> Text {
  picks =
    @entries.map(entry => Pick { row: entry.row, not_before: entry.new_not_before(given.targets) })
  list_writer.rewrite(given.list, given.night, picks)
}

pub fn NewList.has_every_row(self, given: Inputs) -> Bool { @entries.size == given.targets.size }
