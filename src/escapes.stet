// Shows characters by their codes.

// Writes a character's code, as in \u010D.
pub fn escape(c: Char) -> Text {
  code = Int(c)
  if code <= 0xffff { `\u` + code.hex(4).upper_ascii() } else { `\U` + code.hex(8).upper_ascii() }
}

// Writes a word for a report. A character that a terminal would act on is given by its code.
pub fn printable(spelling: Str) -> Text {
  var text = ""
  for c in spelling.chars {
    if c.is_unsafe_to_print() { text.add(escape(c)) } else { text.push_char(c) }
  }

  text
}
