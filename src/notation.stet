// Reads the notation for rules, such as `&c < č <<< Č`, and writes letters in it.
import scan { ParseError, Scanner }
import unicode

// How two neighbors differ, from the strongest difference to none.
pub table Level | sign: Str {
  letter        | "<"
  accent        | "<<"
  case          | "<<<"
  same          | "="
}

pub fn Level.outranks(self, other: Level) -> Bool { Int(self) < Int(other) }

pub type Side = after | before

// One sign and the letter after it. The anchor is the letter before the sign, so `&c < č <<< Č` is
// two rules, anchored at c and at č. Both letters are in NFC.
pub data Rule { anchor: Text, side: Side = :after, level: Level, letter: Text, line: Int = 1 }

pub fn parse_rules(text: Str) -> List<Rule> {
  lines = scan.LineIndex.new(text)
  var input = scan.new(text), rules = List<Rule>()
  while skip_blanks(edit input) {
    if not input.eat("&") { fail input.error(missing_sign(rules.is_empty())) }
    before_level = read_before(edit input)
    anchor = read_letter(edit input)
    first = read_rule(edit input, anchor, lines)
    if before_level is some(level) and level != first.level {
      fail input.error("the first sign after [before {Int(level) + 1}] has to be {level.sign}")
    }

    rules.push(Rule { ..first, side: if before_level is none { :after } else { :before } })
    while skip_blanks(edit input) and input.peek() is some('<' | '=') {
      rules.push(read_rule(edit input, rules[rules.size - 1].letter, lines))
    }
  }

  rules
}

// Reads one chain with no &, such as `a <<< A < b`. Returns its first letter and the rest's rules.
pub fn parse_chain(text: Str) -> (Text, List<Rule>) {
  lines = scan.LineIndex.new(text)
  var input = scan.new(text), rules = List<Rule>()
  first = read_letter(edit input)
  while skip_blanks(edit input) {
    rules.push(read_rule(edit input, rules.last()?.letter else first, lines))
  }

  (first, rules)
}

fn missing_sign(is_first: Bool) -> Str {
  if is_first { "rules begin with &, as in &c < č" } else { "expected <, <<, <<<, = or &" }
}

// Skips spaces and comments, and returns whether there's more to read. Word processors put
// no-break spaces around signs, so every kind of space counts.
fn skip_blanks(edit input: Scanner) -> Bool {
  loop {
    _ = input.eat_chars_while(c => c.is_space())
    if not input.eat("#") { return not input.is_at_end() }
    _ = input.eat_chars_while(c => not is_line_break(c))
  }
}

// An editor may show any of these as a new line, so a comment that ran past one would hide rules.
pub fn is_line_break(c: Char) -> Bool { c is '\n'..='\r' | '\u{85}' | '\u{2028}' | '\u{2029}' }

fn read_before(edit input: Scanner) -> Level? {
  if not skip_blanks(edit input) or input.peek() != '[' { return none }
  if input.eat("[before 1]") { return :letter }
  if input.eat("[before 2]") { return :accent }
  if input.eat("[before 3]") { return :case }
  fail input.error("expected [before 1], [before 2] or [before 3]")
}

fn read_rule(edit input: Scanner, anchor: Str, lines: scan.LineIndex) -> Rule {
  _ = skip_blanks(edit input)
  start = input.offset()
  sign = input.eat_chars_while(c => c is '<' | '=')
  level = Level.all.first_where(level => level.sign == sign)
    else fail input.error_at(start, "expected <, <<, <<< or =")
  Rule { anchor, level, letter: read_letter(edit input), line: lines.line_at(start) }
}

fn read_letter(edit input: Scanner) -> Text {
  _ = skip_blanks(edit input)
  var letter = ""
  while input.peek() is some(c) and not c.is_space() and c is not '&' | '<' | '=' | '#' {
    if input.eat("''") {
      letter.push('\'')
    } else if c == '\'' {
      letter.add(read_quoted(edit input))
    } else if is_reserved(c) and c != '\\' {
      fail input.error("{c} is reserved: to use it in a letter, write '{c}'")
    } else {
      letter.push_char(read_char(edit input))
    }
  }

  if letter.is_empty() { fail input.error("expected a letter") }
  unicode.nfc(letter)
}

fn read_quoted(edit input: Scanner) -> Text {
  start = input.offset()
  _ = input.eat("'")
  var quoted = ""
  while input.peek() is some(c) and c is not '\n' | '\r' {
    if input.eat("''") {
      quoted.push('\'')
    } else if input.eat("'") {
      return quoted
    } else {
      quoted.push_char(read_char(edit input))
    }
  }

  fail input.error_at(start, "this quote isn't closed: for an apostrophe, write ''")
}

// Reads a character or an escape. The input isn't at its end.
fn read_char(edit input: Scanner) -> Char {
  start = input.offset()
  c = input.next() else panic("the caller saw a character")
  if is_invisible(c) {
    fail input.error_at(
      start,
      "there's an invisible character here: remove it, or write {escape(c)}",
    )
  }

  if c != '\\' { return c }
  read_escape(edit input)
    else fail input.error_at(start, `expected an escape such as \u010D, \U0001F600 or \-`)
}

fn read_escape(edit input: Scanner) -> Char? {
  kind = try input.next()
  if is_reserved(kind) { return kind }
  if kind is not 'u' | 'U' { return none }
  var code = 0
  for _ in 0..(if kind == 'u' { 4 } else { 8 }) {
    code = code * 16 + Int(try (try input.next()).to_digit(16))
  }

  Char.of(u32(code))
}

// CLDR's notation gives meanings to ASCII punctuation that this one lacks. Reserving all of it
// means that such rules are refused, and not misread as letters.
fn is_reserved(c: Char) -> Bool { c is ' '..='/' | ':'..='@' | '['..='`' | '{'..='~' }

fn is_invisible(c: Char) -> Bool { c.is_unsafe_to_print() or unicode.is_default_ignorable(c) }

fn escape(c: Char) -> Text {
  code = Int(c)
  if code <= 0xffff { `\u` + code.hex(4).upper_ascii() } else { `\U` + code.hex(8).upper_ascii() }
}

// Writes a word for a report. A character that a terminal would act on is given by its code.
pub fn printable(spelling: Str) -> Text {
  var text = ""
  for c in spelling.chars {
    if c.is_unsafe_to_print() { text.add(escape(c)) } else { text.push_char(c) }
  }

  text
}

// Writes a letter so that it can be seen, and reads back as the same letter.
pub fn written(letter: Str) -> Text {
  var text = ""
  for c in letter.chars {
    is_lone_mark = text.is_empty() and unicode.char_width(c) == 0
    if c == ' ' and letter == " " {
      text.add("' '")
    } else if is_invisible(c) or c.is_space() or is_lone_mark {
      text.add(escape(c))
    } else {
      if is_reserved(c) { text.push('\\') }
      text.push_char(c)
    }
  }

  text
}

// Writes the rule's & and anchor.
pub fn Rule.reset_text(self) -> Text {
  match @side {
    :after => "&{written(@anchor)}"
    :before => "&[before {Int(@level) + 1}]{written(@anchor)}"
  }
}

pub fn Rule.text(self) -> Text { "{@reset_text()} {@level.sign} {written(@letter)}" }

// Writes a chain on each line. A rule that's anchored at the letter before it continues the chain.
pub fn write_rules(rules: [Rule]) -> Text {
  var text = ""
  for at, rule in rules {
    if at > 0 and rule.side == :after and rule.anchor == rules[at - 1].letter {
      text.add(" {rule.level.sign} {written(rule.letter)}")
    } else {
      if at > 0 { text.push('\n') }
      text.add(rule.text())
    }
  }

  if not rules.is_empty() { text.push('\n') }
  text
}
