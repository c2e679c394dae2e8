// Reads an observing list from CSV.
import csv
import time
import ./night { Night }
import ./sky { Coordinates, Instant }
import ./visit { ExposureSeconds, Target }

pub data Invalid { line: Int, message: Text }

const required_columns: List<Text> = ["name", "ra", "dec", "exposure"]
const optional_columns: List<Text> = ["not_before", "start_by", "note"]
const separators = ascii_set(",\n")
const max_seconds_after_dawn = 3600

// The list's clock times are taken to be in `night`.
pub fn parse(text: Str, night: Night) -> List<Target> {
  // No list is accepted with a deadline that's more than an hour after dawn.
  claim if succeeds {
    every target in result { (target.start_by else night.dawn) <= night.dawn + 3600 }
  }

  read_rows(text, night) catch csv.ParseError(e) {
    fail Invalid { line: e.line, message: "{e.kind.message()}" }
  }
}

fn read_rows(text: Str, night: Night) -> List<Target> {
  var rows = csv.named_reader(text, ',')
  rows.rename_columns(name => column_name(name))
  check_columns(rows)

  var targets = List<Target>()
  while rows.next() {
    if is_empty_row(rows.row) { continue }
    if rows.row.any(cell => has_swallowed_row(cell, rows.names.size)) {
      fail invalid(rows, "a quoted cell runs on into the next target's row")
    }

    targets.push(read_target(rows, night))
  }

  targets
}

pub fn column_name(heading: Str) -> Text { heading.trim().lower_ascii() }

// A spreadsheet writes these, and they aren't targets.
pub fn is_empty_row(cells: [Text]) -> Bool { cells.all(cell => cell.is_blank()) }

// An unknown column is refused, since a misspelled `start_by` would hide every late target.
fn check_columns(header: csv.Reader) {
  known = required_columns + optional_columns
  for name in header.names {
    if not known.has(name) {
      fail invalid(header, "the column \"{name}\" isn't one of {known.join(", ")}")
    }
  }

  for name in required_columns {
    if not header.names.has(name) { fail invalid(header, "the column \"{name}\" is missing") }
  }
}

// Stray quotes on two rows, such as ditto marks, make one cell of all that's between them. Unlike a
// note of several lines, it then has a whole row's commas, and an exposure among them.
fn has_swallowed_row(cell: Str, columns: Int) -> Bool {
  cell.has('\n')
    and cell.count(",") >= columns - 1
    and cell.split_in(separators).any(part => parse_seconds(part.trim()) is not none)
}

fn read_target(row: csv.Reader, night: Night) -> Target {
  name = cell(row, "name")
  if name.is_empty() { fail invalid(row, "name is blank") }
  star = read_star(row)
  seconds = parse_seconds(cell(row, "exposure"))
    else fail invalid(row, "exposure must be a whole number of seconds, from 1 up")

  not_before = read_time(row, "not_before", night)
  start_by = read_deadline(row, night)
  if not_before is some(earliest) and start_by is some(latest) and latest < earliest {
    fail invalid(row, "start_by is earlier than not_before")
  }

  Target { name, star, seconds, not_before, start_by }
}

fn read_star(row: csv.Reader) -> Coordinates {
  ra = cell(row, "ra")
  if may_have_lost_a_part(ra) {
    fail invalid(row, "ra may have lost its hours: give all three parts, like 05:34:31.9")
  }

  right_ascension = parse_right_ascension(ra)
    else fail invalid(row, "ra must be hours like 05:34:31.9, or degrees from 0 to below 360")

  dec = cell(row, "dec")
  if may_have_lost_a_part(dec) {
    fail invalid(row, "dec may have lost its degrees: give all three parts, like +22:00:52")
  }

  declination = parse_declination(dec)
    else fail invalid(row, "dec must be from -90 to 90 degrees, like +22:00:52 or 22.014")
  Coordinates { right_ascension, declination }
}

// A spreadsheet can take 05:14:32.3 for a time, and save it as 14:32.3.
fn may_have_lost_a_part(coordinate: Str) -> Bool {
  coordinate.count(":") == 1 and coordinate.has('.')
}

// On the 12-hour clock, 09:30 would be read as the next morning, and so be no deadline at all.
fn read_deadline(row: csv.Reader, night: Night) -> Instant? {
  deadline = try read_time(row, "start_by", night)
  if deadline <= night.dawn + max_seconds_after_dawn { return deadline }
  dawn = night.clock(night.dawn)
  fail invalid(row, "start_by is over an hour after dawn ({dawn}): times are on the 24-hour clock")
}

fn read_time(row: csv.Reader, column: Str, night: Night) -> Instant? {
  text = cell(row, column)
  if text.is_empty() { return none }
  if time.TimeOfDay.parse(text) is some(shown) and shown.ms == 0 { return night.instant(shown) }
  fail invalid(row, "{column} must be a time like 21:30 or 02:15:30")
}

// A column that's left out reads as blank.
fn cell(row: csv.Reader, column: Str) -> Text { (row.get(column) else "").trim() }

fn invalid(row: csv.Reader, message: Str) -> Invalid { Invalid { line: row.line, message } }

fn parse_seconds(text: Str) -> ExposureSeconds? { ExposureSeconds.of(try text.to_int()) }

fn parse_right_ascension(text: Str) -> F64? {
  degrees = text.to_float() else (15.0 * try parse_sexagesimal(text))
  if 0.0 <= degrees < 360.0 { degrees } else { none }
}

fn parse_declination(text: Str) -> F64? {
  degrees = text.to_float() else try parse_signed_sexagesimal(text)
  if -90.0 <= degrees <= 90.0 { degrees } else { none }
}

// The sign covers all the parts, even in -00:30:00.
fn parse_signed_sexagesimal(text: Str) -> F64? {
  if text.strip_prefix("-") is some(rest) { return -(try parse_sexagesimal(rest)) }
  parse_sexagesimal(text.trim_prefix("+"))
}

// Reads two or three parts, with colons or spaces, such as 12:34:56.7 or 12 34.9.
fn parse_sexagesimal(text: Str) -> F64? {
  parts = if text.has(':') { text.split(':').list() } else { text.words().list() }
  match parts {
    [whole, minutes] => (try parse_whole(whole)) + (try parse_sixtieths(minutes))
    [whole, minutes, seconds] if not minutes.has('.') => (try parse_whole(whole))
      + (try parse_sixtieths(minutes))
      + (try parse_sixtieths(seconds)) / 60.0
    else => none
  }
}

fn parse_whole(text: Str) -> F64? { F64(try text.parse_digits(10)) }

fn parse_sixtieths(text: Str) -> F64? {
  if not text.bytes.all(byte => byte.is_digit() or byte == '.') { return none }
  count = try text.to_float()
  if count < 60.0 { count / 60.0 } else { none }
}
