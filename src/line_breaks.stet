// What counts as a line break. Rules and word lists each say for themselves which ones end a line.

// An editor may show any of these as a new line.
pub fn is_line_break(c: Char) -> Bool { c is '\n'..='\r' | '\u{85}' | '\u{2028}' | '\u{2029}' }
