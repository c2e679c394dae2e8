// Holds each row of a repaired list to its time, so that it can't run early if another is dropped.
import ./night { Night }
import ./repair { Entry, Repair }
import ./schedule
import ./site { Site }
import ./sky { Instant }

// The repair's rows, each with its start's minute as its `not_before`. The mount is parked until
// `start`.
pub fn pin(site: Site, night: Night, start: Instant, repair: Repair) -> List<Entry> {
  visits = schedule.follow(site, night, start, repair.entries.map(entry => entry.target)).visits
  List.filled_by(
    visits.size,
    place => with_pin(night, repair.entries[place], visits[place].exposure.start),
  )
}

fn with_pin(night: Night, take entry: Entry, starts_at: Instant) -> Entry {
  at = night.whole_minute(starts_at)

  // A `not_before` is never made earlier, and one before noon would be read as the next day's.
  if at >= (entry.target.not_before else night.noon) { entry.target.not_before = at }
  entry
}
