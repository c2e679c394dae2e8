// nightplan SITE LIST --date DATE [--start TIME]
import cli
import io
import system
import time
import ./delays
import ./list_file
import ./night { Night }
import ./report
import ./schedule
import ./site_file
import ./sky { Instant }

// Follows an observing list through a night, and reports blocked, interrupted and late exposures.
// Exits with 0 if there are none, 1 if there are some, and 2 if the list couldn't be checked.
data Options {
  site: cli.File,     // the observatory, its mount and its skyline, as JSON
  list: cli.File,     // the targets in order, as CSV
  date: time.Date,    // the day on which the night begins, as YYYY-MM-DD
  start: StartTime?,  // when the mount leaves its parked position, as HH:MM (default: dusk)
}

type StartTime = time.TimeOfDay where it.ms == 0, "must be in whole seconds"

Options is cli.Cli {
  site as "SITE", list as "LIST", date as "--date DATE", start as "--start TIME"
}

// The input can't be checked.
data Refusal { message: Text }

data Verdict { report: Text, is_as_planned: Bool }

fn check(options: Options) -> Verdict {
  site = site_file.parse(read(options.site)) catch site_file.Invalid(e) {
    fail Refusal { message: "{options.site}: {e.message}" }
  }

  tonight = night.find(site.place, options.date, site.utc_offset, site.dark_below)
    else fail Refusal { message: "it doesn't get dark at {site.name} on {options.date}" }
  targets = list_file.parse(read(options.list), tonight) catch list_file.Invalid(e) {
    fail Refusal { message: "{options.list}: line {e.line}: {e.message}" }
  }

  followed = schedule.follow(site, tonight, start_of(tonight, options.start), targets)
  Verdict {
    report: report.write(
      site,
      options.date,
      tonight,
      followed,
      delays.find(site, tonight, followed),
    ),
    is_as_planned: followed.is_as_planned(),
  }
}

fn read(file: cli.File) -> Text {
  io.read_text(file.path()) catch e { fail Refusal { message: "{e.unquoted()}" } }
}

fn start_of(tonight: Night, asked: StartTime?) -> Instant {
  start = tonight.instant(asked else return tonight.dusk)
  if start > tonight.dawn {
    fail Refusal { message: "--start is after dawn, which is at {tonight.clock(tonight.dawn)}" }
  }

  start
}

fn main() -> u8 {
  options = cli.read<Options>("nightplan") catch e { return cli.report(e) }
  verdict = check(options) catch refusal {
    return io.report(2, "nightplan: {system.unquoted_line(refusal.message)}")
  }

  io.with_stdout(print => print(verdict.report)) catch e {
    return io.report(2, "nightplan: the report is incomplete: {e}")
  }

  if verdict.is_as_planned { 0 } else { 1 }
}
