// Reads a right ascension or a declination from its text, as degrees.

pub type Problem = unreadable | may_have_lost_a_part

// A plain number is degrees, and one in parts is hours.
pub fn parse_right_ascension(text: Str) -> F64 {
  degrees = text.to_float() else (15.0 * parse_sexagesimal(text))
  if 0.0 <= degrees < 360.0 { degrees } else { fail Problem.unreadable }
}

pub fn parse_declination(text: Str) -> F64 {
  degrees = text.to_float() else parse_signed_sexagesimal(text)
  if -90.0 <= degrees <= 90.0 { degrees } else { fail Problem.unreadable }
}

// The sign covers all the parts, even in -00:30:00.
fn parse_signed_sexagesimal(text: Str) -> F64 {
  if text.strip_prefix("-") is some(rest) { return -parse_sexagesimal(rest) }
  parse_sexagesimal(text.trim_prefix("+"))
}

// Reads two or three parts, with colons or spaces, such as 12:34:56.7, 12:34 or 12 34.9.
fn parse_sexagesimal(text: Str) -> F64 {
  has_colons = text.has(':')
  parts = if has_colons { text.split(':').list() } else { text.words().list() }
  match parts {
    // A spreadsheet can take 05:14:32.3 for a time, and save it as 14:32.3.
    [_, _] if has_colons and text.has('.') => fail Problem.may_have_lost_a_part
    [whole, minutes] => parse_whole(whole) + parse_sixtieths(minutes)
    [whole, minutes, seconds] if not minutes.has('.') =>
      parse_whole(whole) + parse_sixtieths(minutes) + parse_sixtieths(seconds) / 60.0
    else => fail Problem.unreadable
  }
}

fn parse_whole(text: Str) -> F64 { F64(text.parse_digits(10) else fail Problem.unreadable) }

fn parse_sixtieths(text: Str) -> F64 {
  if not text.bytes.all(byte => byte.is_digit() or byte == '.') { fail Problem.unreadable }
  count = text.to_float() else fail Problem.unreadable
  if count < 60.0 { count / 60.0 } else { fail Problem.unreadable }
}
