// Lays out the tables that have a row for each word or rule.
import unicode

const max_lined_up_characters = 120

// A row with a very long cell isn't lined up with the rest, or they'd all be padded to its width.
pub fn format(rows: [List<Text>], alignments: [unicode.Align]) -> Text {
  if rows.all(can_line_up) { return unicode.format_table(rows, alignments) }  // This saves a copy.
  lined_up = unicode.format_table(rows.filter(can_line_up), alignments)
  var lines = lined_up.split('\n'), text = ""
  for row in rows {
    if can_line_up(row) {
      text.add(lines.next() else panic("each row has a line"))
      text.push('\n')
    } else {
      text.add(unicode.format_table([row], alignments))
    }
  }

  text
}

fn can_line_up(row: List<Text>) -> Bool {
  row.all(cell => cell.char_count() <= max_lined_up_characters)
}
