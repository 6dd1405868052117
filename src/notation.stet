// Reads the notation for rules, such as `&c < č <<< Č`, and writes letters in it.
import scan { ParseError, Scanner }
import unicode
import ./escapes { escape }
import ./line_breaks { is_line_break }

// How two neighbors differ, from the strongest difference to none.
pub table Level | sign: Str {
  letter        | "<"
  accent        | "<<"
  case          | "<<<"
  same          | "="
}

pub fn Level.outranks(self, other: Level) -> Bool { Int(self) < Int(other) }

pub type Side = after | before

// One sign and the letter after it. The anchor is the letter before the sign, so `&c < č <<< Č` is
// two rules, anchored at c and at č. Both letters are in NFC.
pub data Rule { anchor: Text, side: Side = :after, level: Level, letter: Text, line: Int = 1 }

// One item of a `[skip …]` list. The mark is a single character in NFC.
pub data Skip { mark: Text, line: Int = 1 }

// A file of rules is a list of these, which apply in order.
pub type Statement = place(Rule) | skip(Skip)

pub fn parse_rules(text: Str) -> List<Statement> {
  lines = scan.LineIndex.new(text)
  var input = scan.new(text), statements = List<Statement>()
  while skip_blanks(edit input) {
    if input.eat("&") {
      for rule in read_chain(edit input, lines) { statements.push(:place(rule)) }
    } else if is_at_skip_list(input) {
      for skip in read_skip_list(edit input, lines) { statements.push(:skip(skip)) }
    } else {
      fail input.error(missing_sign(statements.last() is some(:place(_))))
    }
  }

  statements
}

// Reads what follows an &.
fn read_chain(edit input: Scanner, lines: scan.LineIndex) -> List<Rule> {
  before_level = read_before(edit input)
  anchor = read_letter(edit input)
  first = read_rule(edit input, anchor, lines)
  if before_level is some(level) and level != first.level {
    fail input.error("the first sign after [before {Int(level) + 1}] has to be {level.sign}")
  }

  var rules: List<Rule> = [
    Rule { ..first, side: if before_level is none { :after } else { :before } },
  ]
  while skip_blanks(edit input) and input.peek() is some('<' | '=') {
    rules.push(read_rule(edit input, rules[rules.size - 1].letter, lines))
  }

  rules
}

fn is_at_skip_list(input: Scanner) -> Bool { input.rest.starts_with("[skip") }

fn read_skip_list(edit input: Scanner, lines: scan.LineIndex) -> List<Skip> {
  start = input.offset()
  _ = input.eat("[skip")
  if input.peek() is some(c) and not c.is_space() and c is not ']' | '#' {
    fail input.error("expected a space after [skip")
  }

  var skips = List<Skip>()
  while skip_blanks(edit input)
      and not is_at_skip_list(input)
      and input.peek() is not some(']' | '&' | '<' | '=') {
    skips.push(read_skip(edit input, lines))
  }

  if not input.eat("]") {
    fail input.error_at(start, "this list isn't closed: end it with ], and quote punctuation in it")
  }

  if skips.is_empty() {
    fail input.error_at(start, "this list is empty: name a character, as in [skip '-']")
  }

  skips
}

fn read_skip(edit input: Scanner, lines: scan.LineIndex) -> Skip {
  start = input.offset()
  mark = read_letter(edit input, is_in_list: true)
  if mark.char_count() > 1 {
    fail input.error_at(start, "{written(mark)} is several characters, and a mark has to be one")
  }

  Skip { mark, line: lines.line_at(start) }
}

// Reads one chain with no &, such as `a <<< A < b`. Returns its first letter and the rest's rules.
pub fn parse_chain(text: Str) -> (Text, List<Rule>) {
  lines = scan.LineIndex.new(text)
  var input = scan.new(text), rules = List<Rule>()
  refuse_skip_list(edit input)
  first = read_letter(edit input)
  while skip_blanks(edit input) {
    refuse_skip_list(edit input)
    rules.push(read_rule(edit input, rules.last()?.letter else first, lines))
  }

  (first, rules)
}

fn refuse_skip_list(edit input: Scanner) {
  if skip_blanks(edit input) and is_at_skip_list(input) {
    fail input.error("a base alphabet can't skip: put [skip …] in the rules")
  }
}

fn missing_sign(is_in_chain: Bool) -> Str {
  if is_in_chain { "expected <, <<, <<<, = or &" } else { "rules begin with &, as in &c < č" }
}

// Skips spaces and comments, and returns whether there's more to read. Word processors put
// no-break spaces around signs, so every kind of space counts.
fn skip_blanks(edit input: Scanner) -> Bool {
  loop {
    _ = input.eat_chars_while(c => c.is_space())
    if not input.eat("#") { return not input.is_at_end() }

    // Any line break ends a comment, since one that ran past it would hide rules.
    _ = input.eat_chars_while(c => not is_line_break(c))
  }
}

// In rules, every line break ends a line.
pub fn with_lf_endings(text: Str) -> Text {
  unicode.split_where(text.replace("\r\n", "\n"), is_line_break).join("\n")
}

// Returns the number of the line that the text of some rules ends on.
pub fn last_line_number(text: Str) -> Int { with_lf_endings(text).count("\n") + 1 }

fn read_before(edit input: Scanner) -> Level? {
  if not skip_blanks(edit input) or input.peek() != '[' { return none }
  if input.eat("[before 1]") { return :letter }
  if input.eat("[before 2]") { return :accent }
  if input.eat("[before 3]") { return :case }
  fail input.error("expected [before 1], [before 2] or [before 3]")
}

fn read_rule(edit input: Scanner, anchor: Str, lines: scan.LineIndex) -> Rule {
  _ = skip_blanks(edit input)
  start = input.offset()
  sign = input.eat_chars_while(c => c is '<' | '=')
  level = Level.all.first_where(level => level.sign == sign)
    else fail input.error_at(start, "expected <, <<, <<< or =")
  Rule { anchor, level, letter: read_letter(edit input), line: lines.line_at(start) }
}

fn read_letter(edit input: Scanner, is_in_list: Bool = false) -> Text {
  _ = skip_blanks(edit input)
  var letter = ""
  while input.peek() is some(c) and not c.is_space() and not is_syntax(c) {
    if is_at_skip_list(input) or (is_in_list and c == ']') { break }
    if input.eat("''") {
      letter.push('\'')
    } else if c == '\'' {
      letter.add(read_quoted(edit input))
    } else if is_reserved(c) and c != '\\' {
      fail input.error("{c} is reserved: to use it in a letter, write '{c}'")
    } else {
      letter.push_char(read_char(edit input))
    }
  }

  if letter.is_empty() { fail input.error("expected a letter") }
  unicode.nfc(letter)
}

// Outside quotes, these end a letter.
fn is_syntax(c: Char) -> Bool { c is '&' | '<' | '=' | '#' }

fn read_quoted(edit input: Scanner) -> Text {
  start = input.offset()
  _ = input.eat("'")
  var quoted = "", holds_syntax = false
  while input.peek() is some(c) and c is not '\n' | '\r' {
    if input.eat("''") {
      quoted.push('\'')
    } else if input.eat("'") {
      // In `&n < n' <<< N'` they're meant as apostrophes, and as quotes they'd swallow a rule.
      if holds_syntax and quoted.char_count() > 1 {
        problem = "these quotes hold <, =, & or # with other text"
        fail input.error_at(start, "{problem}: for an apostrophe, write ''")
      }

      return quoted
    } else {
      if is_syntax(c) { holds_syntax = true }
      quoted.push_char(read_char(edit input))
    }
  }

  fail input.error_at(start, "this quote isn't closed: for an apostrophe, write ''")
}

// Reads a character or an escape. The input isn't at its end.
fn read_char(edit input: Scanner) -> Char {
  start = input.offset()
  c = input.next() else panic("the caller saw a character")
  if is_invisible(c) {
    fail input.error_at(
      start,
      "there's an invisible character here: remove it, or write {escape(c)}",
    )
  }

  if c != '\\' { return c }
  read_escape(edit input)
    else fail input.error_at(start, `expected an escape such as \u010D, \U0001F600 or \-`)
}

fn read_escape(edit input: Scanner) -> Char? {
  kind = try input.next()
  if is_reserved(kind) { return kind }
  if kind is not 'u' | 'U' { return none }
  var code = 0
  for _ in 0..(if kind == 'u' { 4 } else { 8 }) {
    code = code * 16 + Int(try (try input.next()).to_digit(16))
  }

  Char.of(u32(code))
}

// CLDR's notation gives meanings to ASCII punctuation that this one lacks. Reserving all of it
// means that such rules are refused, and not misread as letters.
fn is_reserved(c: Char) -> Bool { c is ' '..='/' | ':'..='@' | '['..='`' | '{'..='~' }

fn is_invisible(c: Char) -> Bool { c.is_unsafe_to_print() or unicode.is_default_ignorable(c) }

// Writes a letter so that it can be seen, and reads back as the same letter.
pub fn written(letter: Str) -> Text {
  var text = ""
  for c in letter.chars {
    is_lone_accent = text.is_empty() and unicode.char_width(c) == 0
    if c == ' ' and letter == " " {
      text.add("' '")
    } else if is_invisible(c) or c.is_space() or is_lone_accent {
      text.add(escape(c))
    } else {
      if is_reserved(c) { text.push('\\') }
      text.push_char(c)
    }
  }

  text
}

// Writes letters or marks with spaces between.
pub fn written_list(pieces: [Text]) -> Text { pieces.map(written).join(" ") }

// Writes the rule's & and anchor.
pub fn Rule.reset_text(self) -> Text {
  match @side {
    :after => "&{written(@anchor)}"
    :before => "&[before {Int(@level) + 1}]{written(@anchor)}"
  }
}

pub fn Rule.text(self) -> Text { "{@reset_text()} {@level.sign} {written(@letter)}" }

pub fn Skip.text(self) -> Text { "[skip {written(@mark)}]" }

// Writes a chain or a list on each line. A rule that's anchored at the letter before it continues
// the chain, and a skip that follows another continues the list.
pub fn write_rules(statements: [Statement]) -> Text {
  var text = ""
  for at, statement in statements {
    (previous, next) = (statements.get(at - 1), statements.get(at + 1))
    starts_line = not share_a_line(previous, statement)
    text.add(match statement {
      :place(rule) => if starts_line {
        rule.text()
      } else {
        " {rule.level.sign} {written(rule.letter)}"
      }
      :skip(skip) => "{if starts_line { "[skip" } else { "" }} {written(skip.mark)}"
    })

    if not share_a_line(statement, next) {
      text.add(if statement is :skip(_) { "]\n" } else { "\n" })
    }
  }

  text
}

fn share_a_line(first: Statement?, second: Statement?) -> Bool {
  match (first, second) {
    (some(:place(last)), some(:place(rule))) => rule.side == :after and rule.anchor == last.letter
    (some(:skip(_)), some(:skip(_))) => true
    else => false
  }
}
