// Reads an observing list from CSV.
import csv
import time
import ./coordinates
import ./night { Night }
import ./sky { Coordinates, Instant }
import ./visit { ExposureSeconds, Target }

pub data Invalid { line: Int, message: Text }

const required_columns: List<Text> = ["name", "ra", "dec", "exposure"]
const optional_columns: List<Text> = ["not_before", "start_by", "note"]
const separators = ascii_set(",\n")
const max_seconds_after_dawn = 3600

// The list's clock times are taken to be in `night`.
pub fn parse(text: Str, night: Night) -> List<Target> {
  // No list is accepted with a deadline that's more than an hour after dawn.
  claim if succeeds {
    every target in result { (target.start_by else night.dawn) <= night.dawn + 3600 }
  }

  read_rows(text, night) catch csv.ParseError(e) {
    fail Invalid { line: e.line, message: "{e.kind.message()}" }
  }
}

fn read_rows(text: Str, night: Night) -> List<Target> {
  var rows = csv.named_reader(text, ',')
  rows.rename_columns(name => column_name(name))
  check_columns(rows)

  var targets = List<Target>()
  while rows.next() {
    if is_empty_row(rows.row) { continue }
    if rows.row.any(cell => has_swallowed_row(cell, rows.names.size)) {
      fail invalid(rows, "a quoted cell runs on into the next target's row")
    }

    targets.push(read_target(rows, night))
  }

  targets
}

pub fn column_name(heading: Str) -> Text { heading.trim().lower_ascii() }

// A spreadsheet writes these, and they aren't targets.
pub fn is_empty_row(cells: [Text]) -> Bool { cells.all(cell => cell.is_blank()) }

// An unknown column is refused, since a misspelled `start_by` would hide every late target.
fn check_columns(header: csv.Reader) {
  known = required_columns + optional_columns
  for name in header.names {
    if not known.has(name) {
      fail invalid(header, "the column \"{name}\" isn't one of {known.join(", ")}")
    }
  }

  for name in required_columns {
    if not header.names.has(name) { fail invalid(header, "the column \"{name}\" is missing") }
  }
}

// Stray quotes on two rows, such as ditto marks, make one cell of all that's between them. Unlike a
// note of several lines, it then has a whole row's commas, and an exposure among them.
fn has_swallowed_row(cell: Str, columns: Int) -> Bool {
  cell.has('\n')
    and cell.count(",") >= columns - 1
    and cell.split_in(separators).any(part => parse_seconds(part.trim()) is not none)
}

fn read_target(row: csv.Reader, night: Night) -> Target {
  name = cell(row, "name")
  if name.is_empty() { fail invalid(row, "name is blank") }
  star = read_star(row)
  seconds = parse_seconds(cell(row, "exposure"))
    else fail invalid(row, "exposure must be a whole number of seconds, from 1 up")

  not_before = read_time(row, "not_before", night)
  start_by = read_deadline(row, night)
  if not_before is some(earliest) and start_by is some(latest) and latest < earliest {
    fail invalid(row, "start_by is earlier than not_before")
  }

  Target { name, star, seconds, not_before, start_by }
}

fn read_star(row: csv.Reader) -> Coordinates {
  right_ascension = coordinates.parse_right_ascension(cell(row, "ra")) catch problem {
    fail invalid(row, ra_complaint(problem))
  }

  declination = coordinates.parse_declination(cell(row, "dec")) catch problem {
    fail invalid(row, dec_complaint(problem))
  }

  Coordinates { right_ascension, declination }
}

table ra_complaint(problem: coordinates.Problem) -> Str {
  :unreadable           => "ra must be hours like 05:34:31.9, or degrees from 0 to below 360"
  :may_have_lost_a_part => "ra may have lost its hours: give all three parts, like 05:34:31.9"
}

table dec_complaint(problem: coordinates.Problem) -> Str {
  :unreadable           => "dec must be from -90 to 90 degrees, like +22:00:52 or 22.014"
  :may_have_lost_a_part => "dec may have lost its degrees: give all three parts, like +22:00:52"
}

// On the 12-hour clock, 09:30 would be read as the next morning, and so be no deadline at all.
fn read_deadline(row: csv.Reader, night: Night) -> Instant? {
  deadline = try read_time(row, "start_by", night)
  if deadline <= night.dawn + max_seconds_after_dawn { return deadline }
  dawn = night.clock(night.dawn)
  fail invalid(row, "start_by is over an hour after dawn ({dawn}): times are on the 24-hour clock")
}

fn read_time(row: csv.Reader, column: Str, night: Night) -> Instant? {
  text = cell(row, column)
  if text.is_empty() { return none }
  if time.TimeOfDay.parse(text) is some(shown) and shown.ms == 0 { return night.instant(shown) }
  fail invalid(row, "{column} must be a time like 21:30 or 02:15:30")
}

// A column that's left out reads as blank.
fn cell(row: csv.Reader, column: Str) -> Text { (row.get(column) else "").trim() }

fn invalid(row: csv.Reader, message: Str) -> Invalid { Invalid { line: row.line, message } }

fn parse_seconds(text: Str) -> ExposureSeconds? { ExposureSeconds.of(try text.to_int()) }
