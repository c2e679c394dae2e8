// nightplan SITE LIST --date DATE [--start TIME] [--repair NEW [--pin]]
import cli
import io
import system
import time
import ./delays
import ./list_file { Pick }
import ./night { Night }
import ./pins { Pinned }
import ./repair { Entry }
import ./repair_report
import ./report
import ./schedule { Schedule }
import ./site { Site }
import ./site_file
import ./sky { Instant }
import ./visit { Target }

const max_rows_to_repair = 500

// Follows an observing list through a night, and reports blocked, interrupted and late exposures.
// Exits with 0 if there are none, 1 if there are some, and 2 if the list couldn't be checked.
// With --repair, it exits with 0 if every row is in the new list, and 1 if any is left out.
data Options {
  site: cli.File,     // the observatory, its mount and its skyline, as JSON
  list: cli.File,     // the targets in order, as CSV
  date: time.Date,    // the day on which the night begins, as YYYY-MM-DD
  start: StartTime?,  // when the mount leaves its parked position, as HH:MM (default: dusk)
  repair: cli.File?,  // write a list that passes to this new file, and report on that list
  pin: Bool,          // with --repair, set each row's not_before to its start's minute or second
} where not pin or repair is not none, "--pin needs --repair"

type StartTime = time.TimeOfDay where it.ms == 0, "must be in whole seconds"

Options is cli.Cli {
  site as "SITE",
  list as "LIST",
  date as "--date DATE",
  start as "--start TIME",
  repair as "--repair NEW"
}

// The input can't be checked, or the new list can't be written.
data Refusal { message: Text }

data Verdict { report: Text, is_as_planned: Bool }

fn check(options: Options) -> Verdict {
  // The only file that's written is a new list that was asked for, and was found to pass.
  claim never uses files except [files.read, save_new]
  claim before save_new(_, text) {
    options.repair is not none and follow_new_list(new_list: text) returned _
  }

  site = site_file.parse(read(options.site)) catch site_file.Invalid(e) {
    fail Refusal { message: "{options.site}: {e.message}" }
  }

  tonight = night.find(site.place, options.date, site.utc_offset, site.dark_below)
    else fail Refusal { message: "it doesn't get dark at {site.name} on {options.date}" }
  list = read(options.list)
  targets = list_file.parse(list, tonight) catch list_file.Invalid(e) {
    fail Refusal { message: "{options.list}: line {e.line}: {e.message}" }
  }

  start = start_of(tonight, options.start)
  new_file = options.repair else {
    followed = schedule.follow(site, tonight, start, targets)
    report = report_on(site, options.date, tonight, followed)
    return Verdict { report, is_as_planned: followed.is_as_planned() }
  }

  if targets.size > max_rows_to_repair {
    limit = "--repair takes up to {max_rows_to_repair}"
    fail Refusal { message: "{options.list}: has {targets.size} rows, and {limit}" }
  }

  repaired = repair.plan(site, tonight, start, targets)
  pinned = if options.pin {
    pins.pin(site, tonight, start, repaired)
  } else {
    Pinned { entries: repaired.entries, withheld: [] }
  }

  picks =
    pinned.entries.map(entry => Pick { row: entry.row, not_before: entry.new_not_before(targets) })

  new_list = list_file.rewrite(list, tonight, picks)
  followed = follow_new_list(site, tonight, start, new_list, pinned.entries)
  report = report_on(site, options.date, tonight, followed)
    + "\n"
    + repair_report.write(site, tonight, start, targets, repaired, pinned.entries)
    + if options.pin { repair_report.count_pins(repaired, pinned.entries) } else { "" }
  save_new(new_file.path(), new_list) catch e { fail Refusal { message: "{e.unquoted()}" } }
  for place in pinned.withheld {
    Log.line("nightplan: #{place + 1} isn't pinned, since that would upset the night's plan")
  }

  Verdict { report, is_as_planned: repaired.entries.size == targets.size }
}

fn report_on(site: Site, date: time.Date, tonight: Night, followed: Schedule) -> Text {
  proved require every visit in followed.visits { visit.is_sound(site, tonight) }

  report.write(site, date, tonight, followed, delays.find(site, tonight, followed))
}

// The repair went by forecasts, so its text is read back and checked as any other list would be.
fn follow_new_list(
  site: Site,
  tonight: Night,
  start: Instant,
  new_list: Str,
  planned: [Entry],
) -> Schedule {
  claim result.is_as_planned() and every visit in result.visits { visit.is_sound(site, tonight) }
  claim identical(result, schedule.follow(site, tonight, start, list_file.parse(new_list, tonight)))

  targets = list_file.parse(new_list, tonight) catch _ { panic("the new list can be read") }
  if targets != planned.map(entry => entry.target) {
    panic("the new list has the rows that were planned")
  }

  followed = schedule.follow(site, tonight, start, targets)
  if not followed.is_as_planned() { panic("the new list passes") }
  followed
}

// A failure leaves no new file, and any old one as it was.
fn save_new(path: Path, text: Str) {
  if io.exists(path) { fail io.error(path, :exists) }
  io.save_new(path, text) catch e {
    // The file has its name by the time that the last sync can fail.
    if e.reason is not :exists and io.exists(path) and io.read(path) == text.bytes {
      io.remove(path)
    }

    fail e
  }
}

fn read(file: cli.File) -> Text {
  io.read_text(file.path()) catch e { fail Refusal { message: "{e.unquoted()}" } }
}

fn start_of(tonight: Night, asked: StartTime?) -> Instant {
  start = tonight.instant(asked else return tonight.dusk)
  if start > tonight.dawn {
    fail Refusal { message: "--start is after dawn, which is at {tonight.clock(tonight.dawn)}" }
  }

  start
}

fn main() -> u8 {
  options = cli.read<Options>("nightplan") catch e { return cli.report(e) }
  verdict = check(options) catch refusal {
    return io.report(2, "nightplan: {system.unquoted_line(refusal.message)}")
  }

  io.with_stdout(print => print(verdict.report)) catch e {
    // Without the report, nothing would name the rows that the new list leaves out.
    if options.repair is some(file) {
      io.remove(file.path()) catch problem { Log.line("nightplan: {problem}") }
    }

    return io.report(2, "nightplan: the report is incomplete: {e}")
  }

  if verdict.is_as_planned { 0 } else { 1 }
}
