// Writes a new observing list from the rows of an old one.
import csv
import ./list_file { column_name, is_empty_row }
import ./night { Night }
import ./sky { Instant }

const byte_order_mark = "\u{feff}"

// The target at this index in a list, with its new `not_before` if it gets one.
pub data Pick { row: Int, not_before: Instant? = none }

// A list of just these rows of `text`, which list_file has accepted. Other cells keep their text.
pub fn rewrite(text: Str, night: Night, picks: [Pick]) -> Text {
  var rows = csv.rows(text, ',') catch _ { panic("the list has been read before") }
  var header = rows.remove(0)
  rows.retain(cells => not is_empty_row(cells))

  column = header.find_where(heading => column_name(heading) == "not_before") else header.size
  if column == header.size and picks.any(pick => pick.not_before is not none) {
    header.push("not_before")
  }

  line_ending: csv.LineEnding = if text.cut('\n').0.ends_with("\r") { :crlf } else { :lf }
  var writer = csv.Writer.for_programs(',', line_ending)
  writer.write_row(header)
  for pick in picks {
    var cells = copy rows[pick.row]
    cells.grow_to(header.size, "")
    if pick.not_before is some(at) { cells[column] = night.clock(at) }
    writer.write_row(cells)
  }

  // Without its mark, a spreadsheet would take the file to be in some other encoding.
  if text.starts_with(byte_order_mark) {
    byte_order_mark + writer.take_text()
  } else {
    writer.take_text()
  }
}
