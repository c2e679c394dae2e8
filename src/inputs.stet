// Reads the site and the list, and finds the night that they're to be checked against.
import cli
import io
import time
import ./list_file
import ./night { Night }
import ./site { Site }
import ./site_file
import ./sky { Instant }
import ./visit { Target }

pub data Inputs {
  site: Site,
  date: time.Date,
  night: Night,
  start: Instant,  // The mount is parked until then.
  list: Text,      // The list's file, which `targets` were read from.
  targets: List<Target>,
}

// The input can't be checked, or the new list can't be written.
pub data Refusal { message: Text }

pub fn read(
  site_path: cli.File,
  list_path: cli.File,
  date: time.Date,
  start: time.TimeOfDay?,
) -> Inputs {
  site = site_file.parse(text_of(site_path)) catch site_file.Invalid(e) {
    fail Refusal { message: "{site_path}: {e.message}" }
  }

  tonight = night.find(site.place, date, site.utc_offset, site.dark_below)
    else fail Refusal { message: "it doesn't get dark at {site.name} on {date}" }
  list = text_of(list_path)
  targets = list_file.parse(list, tonight) catch list_file.Invalid(e) {
    fail Refusal { message: "{list_path}: line {e.line}: {e.message}" }
  }

  Inputs { site, date, night: tonight, start: start_of(tonight, start), list, targets }
}

fn text_of(file: cli.File) -> Text {
  io.read_text(file.path()) catch e { fail Refusal { message: "{e.unquoted()}" } }
}

fn start_of(tonight: Night, asked: time.TimeOfDay?) -> Instant {
  start = tonight.instant(asked else return tonight.dusk)
  if start > tonight.dawn {
    fail Refusal { message: "--start is after dawn, which is at {tonight.clock(tonight.dawn)}" }
  }

  start
}
