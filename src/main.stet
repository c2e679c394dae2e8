// nightplan SITE LIST --date DATE [--start TIME] [--repair NEW [--pin]]
import cli
import io
import system
import time
import ./delays
import ./inputs { Inputs, Refusal }
import ./list_file
import ./new_list
import ./repair { Entry }
import ./repair_report
import ./report
import ./schedule { Schedule }

const max_rows_to_repair = 500

// Follows an observing list through a night, and reports blocked, interrupted and late exposures.
// Exits with 0 if there are none, 1 if there are some, and 2 if the list couldn't be checked.
// With --repair, it exits with 0 if every row is in the new list, and 1 if any is left out.
data Options {
  site: cli.File,     // the observatory, its mount and its skyline, as JSON
  list: cli.File,     // the targets in order, as CSV
  date: time.Date,    // the day on which the night begins, as YYYY-MM-DD
  start: StartTime?,  // when the mount leaves its parked position, as HH:MM (default: dusk)
  repair: cli.File?,  // write a list that passes to this new file, and report on that list
  pin: Bool,          // with --repair, set each row's not_before to its start's minute or second
} where not pin or repair is not none, "--pin needs --repair"

type StartTime = time.TimeOfDay where it.ms == 0, "must be in whole seconds"

Options is cli.Cli {
  site as "SITE",
  list as "LIST",
  date as "--date DATE",
  start as "--start TIME",
  repair as "--repair NEW"
}

// `report` is for standard output, and `warnings` are for standard error.
data Verdict { report: Text, warnings: List<LogLine> = [], exit_code: u8 }

fn run(options: Options) -> Verdict {
  // The only file that's written is a new list that was asked for, and was found to pass.
  claim never uses files except [files.read, save_new]
  claim before save_new(_, saved) {
    options.repair is not none and follow_new_list(text: saved) returned _
  }

  given = inputs.read(options.site, options.list, options.date, options.start)
  new_file = options.repair else return check(given)
  if given.targets.size > max_rows_to_repair {
    limit = "--repair takes up to {max_rows_to_repair}"
    fail Refusal { message: "{options.list}: has {given.targets.size} rows, and {limit}" }
  }

  repair_into(new_file.path(), given, options.pin)
}

fn check(given: Inputs) -> Verdict {
  followed = schedule.follow(given.site, given.night, given.start, given.targets)
  Verdict {
    report: report_on(given, followed),
    exit_code: if followed.is_as_planned() { 0 } else { 1 },
  }
}

fn repair_into(path: Path, given: Inputs, should_pin: Bool) -> Verdict {
  new = new_list.plan(given, should_pin)
  text = new.to_csv(given)
  followed = follow_new_list(given, text, new.entries)
  verdict = Verdict {
    report: report_on(given, followed) + "\n" + repair_report.write(given, new),
    warnings: repair_report.warnings(new),
    exit_code: if new.has_every_row(given) { 0 } else { 1 },
  }

  save_new(path, text) catch e { fail Refusal { message: "{e.unquoted()}" } }
  verdict
}

fn report_on(given: Inputs, followed: Schedule) -> Text {
  proved require every visit in followed.visits { visit.is_sound(given.site, given.night) }

  found = delays.find(given.site, given.night, followed)
  report.write(given.site, given.date, given.night, followed, found)
}

// The repair went by forecasts, so its text is read back and checked as any other list would be.
fn follow_new_list(given: Inputs, text: Str, planned: [Entry]) -> Schedule {
  claim result.is_as_planned()
    and every visit in result.visits { visit.is_sound(given.site, given.night) }
  claim identical(
    result,
    schedule.follow(given.site, given.night, given.start, list_file.parse(text, given.night)),
  )

  targets = list_file.parse(text, given.night) catch _ { panic("the new list can be read") }
  if targets != planned.map(entry => entry.target) {
    panic("the new list has the rows that were planned")
  }

  followed = schedule.follow(given.site, given.night, given.start, targets)
  if not followed.is_as_planned() { panic("the new list passes") }
  followed
}

// A failure leaves no new file, and any old one as it was.
fn save_new(path: Path, text: Str) {
  if io.exists(path) { fail io.error(path, :exists) }
  io.save_new(path, text) catch e {
    // The file has its name by the time that the last sync can fail.
    if e.reason is not :exists and io.exists(path) and io.read(path) == text.bytes {
      io.remove(path)
    }

    fail e
  }
}

fn main() -> u8 {
  options = cli.read<Options>("nightplan") catch e { return cli.report(e) }
  verdict = run(options) catch refusal {
    return io.report(2, "nightplan: {system.unquoted_line(refusal.message)}")
  }

  for warning in verdict.warnings { Log.line("nightplan: {warning}") }
  io.with_stdout(print => print(verdict.report)) catch e {
    // Without the report, nothing would name the rows that the new list leaves out.
    if options.repair is some(file) {
      io.remove(file.path()) catch problem { Log.line("nightplan: {problem}") }
    }

    return io.report(2, "nightplan: the report is incomplete: {e}")
  }

  verdict.exit_code
}
