import random
import ./fixtures { midnight, ten_hours }

fn complaint(text: Str) -> Text {
  _ = parse(text, ten_hours) catch e { return "{e.line}: {e.message}" }
  "accepted"
}

fn row_complaint(row: Str) -> Text {
  complaint("name,ra,dec,exposure,not_before,start_by\nfine,0,0,1,,\n{row}\n")
}

test "columns may be in any order or case, and times run on past midnight" {
  text = "Exposure, name, RA, dec, start_by, not_before, note\r\n,,,,,,\r\n"
    + "600,\"M1, the Crab\", 05:30:00, +22:30:00, 00:00:30, 23:00, in H-alpha\r\n"
  crab = Target {
    name: "M1, the Crab",
    star: Coordinates { right_ascension: 82.5, declination: 22.5 },
    seconds: 600,
    not_before: midnight - 3600,
    start_by: midnight + 30,
  }

  expect parse(text, ten_hours) == [crab]
}

fn star_of(ra_and_dec: Str) -> Coordinates {
  parse("name,ra,dec,exposure\nx,{ra_and_dec},1\n", ten_hours)[0].star
}

type Minute = Int where 0 <= it < 60
type Hour = Int where 0 <= it < 24

test "coordinates are the same however they're written, and not if their last digit differs" (
  hour: Hour,
  minute: Minute,
  step: Minute,
) {
  seconds = (0.96 * F64(step)).to_fixed(2)
  ra = (F64(15_000 * hour + 250 * minute + 4 * step) / 1000.0).to_fixed(3)
  dec = (F64(hour) + F64(minute) / 100.0).to_fixed(2)
  star = star_of("{hour}:{minute}:{seconds},-{hour} {minute * 36 / 60} {minute * 36 % 60}")
  expect star.is_same_as(star_of("{ra},-{dec}"))
  expect not star.is_same_as(star_of("{ra}0000001,-{dec}"))
  expect not star.is_same_as(star_of("{ra},-{dec}00000001"))
}

test "a coordinate that loses any one part is refused, if what's left has decimals" (
  whole: Hour,
  minute: Minute,
  second: Minute,
  decimals: u8,
) {
  first = whole.zero_pad(2)
  last = "{second.zero_pad(2)}.{decimals}"
  sign = each("", "+", "-")
  intact = "{first}:{minute}:{last}"
  expect row_complaint("x,{intact},{sign}{intact},1,,") == "accepted"

  mangled = each("{minute}:{last}", "{first}:{last}", "{first}:{minute}.{decimals}")
  expect row_complaint("x, {mangled} ,0,1,,")
    == "3: ra may have lost its hours: give all three parts, like 05:34:31.9"
  expect row_complaint("x,0,{sign}{mangled},1,,")
    == "3: dec may have lost its degrees: give all three parts, like +22:00:52"
}

test "two parts are read if they have no colon, or no decimal point" {
  expect star_of("05 34.5,-22 01.5").is_same_as(star_of("05:34:30,-22:01:30"))
  expect star_of("05:34,+22:01").is_same_as(star_of("05:34:00,+22:01:00"))
}

test "a bad header is refused" {
  expect complaint("") == "1: the column \"name\" is missing"
  expect complaint("name,ra,dec\n") == "1: the column \"exposure\" is missing"
  expect complaint("name,ra,dec,exposure,startby\n").starts_with("1: the column \"startby\" isn't")
  expect complaint("name,ra,dec,exposure\n") == "accepted"
}

test "a bad row is refused, with its line" {
  expect row_complaint(" ,0,0,1,,") == "3: name is blank"
  expect row_complaint("x,25:00,0,1,,").starts_with("3: ra must")
  expect row_complaint("x,0,95,1,,").starts_with("3: dec must")
  expect row_complaint("x,0,0,{each("0", "-5", "1.5", "")},,").starts_with("3: exposure must")
  expect row_complaint("x,0,0,1,{each("9pm", "21:00:00.5")},").starts_with("3: not_before must")
  expect row_complaint("x,0,0,1,01:00,23:00") == "3: start_by is earlier than not_before"
  expect row_complaint("x,0,0").starts_with("3: ")
}

pub type Second = Int where 0 <= it < 86_400

test "a start_by is refused just if it's over an hour after dawn, and a not_before never is" (
  dawn: Second,
  second: Second,
) {
  night = Night { ..ten_hours, dusk: ten_hours.noon, dawn: ten_hours.noon + dawn }
  since_noon = each(second, dawn + 3600, dawn + 3601) % 86_400
  shown = night.clock(night.noon + since_noon)
  list = "name,ra,dec,exposure,not_before,start_by\nx,0,0,1"
  expect parse("{list},{shown},", night) succeeds

  text = "{list},{each("", shown)},{shown}"
  if since_noon <= dawn + 3600 {
    expect parse(text, night)[0].start_by == night.noon + since_noon
  } else {
    expect parse(text, night) fails Invalid { line: 2, .. }
  }
}

test "the 24-hour clock is named even if not_before has the same slip" {
  expect row_complaint("x,0,0,1,{each("09:00", "10:00")},09:30").ends_with("on the 24-hour clock")
}

test "ditto marks can't join two rows into one" {
  notes = "name,ra,dec,exposure,note\nM1,83.6,22,60,red\nM2,323.4,-1,60,\"\nM3,205.5,28,60,\"\n"
  names = "name,ra,dec,exposure\nM1,83.6,22,60\n\",83.6,22,120\n\",83.6,22,240\n"
  expect complaint(each(notes, names)) == "3: a quoted cell runs on into the next target's row"
}

type Remark = plain | ditto | opens_quote | arcseconds | quoted

table typed(remark: Remark) -> Str {
  :plain       => "faint"
  :ditto       => `"`
  :opens_quote => `"wide, then deep`
  :arcseconds  => `under 2"`
  :quoted      => `"M1, the Crab"`
}

// The header and the rows, with their columns shuffled. Each exposure is its row's number.
pub fn shuffled_list(seed: u64, names_and_notes: [(Text, Text)]) -> List<List<Text>> {
  var rows: List<List<Text>> = [["name", "note", "ra", "dec", "exposure"]]
  for i, (name, note) in names_and_notes {
    rows.push([name, note, "05:30:00", "+22:30:00", "{i + 1}"])
  }

  var rng = random.new(seed), order = [0, 1, 2, 3, 4]
  rng.shuffle(edit order)
  rows.map(row => order.map(column => row[column]))
}

// Whether a list of those five columns would be refused for having this note.
pub fn is_taken_for_a_row(note: Str) -> Bool { has_swallowed_row(note, 5) }

test "whatever quotes are typed in a list, it's refused or each row is a target" (
  seed: u64,
  a: Remark,
  b: Remark,
  c: Remark,
) {
  remarks: List<(Text, Text)> = [(typed(a), "x"), (typed(b), typed(a)), ("x", typed(c))]
  text = shuffled_list(seed, remarks).map(row => row.join(",")).join("\n")
  targets = parse(text, ten_hours) catch _ { return }
  expect targets.map(target => target.seconds) == [1, 2, 3]
}

test "a spreadsheet's note may have several lines, with commas and quotes" (seed: u64) {
  note = each("Filters:\nU, B, V, R, I", "2\" or better,\r\nelse 300 s, 600 s", "1,2,3,4,5", "1\n2")
  var writer = csv.Writer.for_programs(',')
  for row in shuffled_list(seed, [("M1, the Crab", note), ("M2", note)]) { writer.write_row(row) }
  expect parse(writer.take_text(), ten_hours).map(target => target.seconds) == [1, 2]
}
