import ./fixtures { midnight, ten_hours }
import ./list_file { Second, is_taken_for_a_row, parse, shuffled_list }
import ./visit { Target }

const held = Pick { row: 0, not_before: midnight + 4500 }

test "a new list only gains a not_before column if a row needs it" {
  text = "name,ra,dec,exposure\na,1,1,1\n,,,\n\nb,2,2,2"
  expect rewrite(text, ten_hours, []) == "name,ra,dec,exposure\n"
  expect rewrite(text, ten_hours, [Pick { row: 1 }]) == "name,ra,dec,exposure\nb,2,2,2\n"
  expect rewrite(text, ten_hours, [Pick { row: 1 }, held])
    == "name,ra,dec,exposure,not_before\nb,2,2,2,\na,1,1,1,01:15:00\n"
}

test "a new list keeps the old one's headings, cells, line endings and byte-order mark" {
  header = "\u{feff} Not_Before,NAME,ra,dec,exposure,note\r\n"
  crab = " 23:00 , M1 ,05 30,+22.50,060,\"=2\"\", or\nless\"\r\n"
  expect rewrite("{header}22:00,é,1,1,1,\r\n{crab}", ten_hours, [Pick { row: 1 }, held])
    == "{header}{crab}01:15:00,é,1,1,1,\r\n"
}

test "a new list reads back with any note and any time, in any order of columns" (
  seed: u64,
  note: Text,
  second: Second,
) {
  rows = shuffled_list(seed, [("M1", note), ("M2", "\r\n, \"")])
  var writer = csv.Writer.for_programs(',')
  for row in rows { writer.write_row(row) }
  text = writer.take_text()
  if is_taken_for_a_row(note) { return }  // Such a list is refused.
  targets = parse(text, ten_hours)

  at = ten_hours.noon + second
  new_text = rewrite(text, ten_hours, [Pick { row: 1 }, Pick { row: 0, not_before: at }])
  expect parse(new_text, ten_hours) == [targets[1], Target { ..targets[0], not_before: at }]
  expect csv.rows(new_text, ',').map(cells => copy cells[..5]) == [rows[0], rows[2], rows[1]]
}
