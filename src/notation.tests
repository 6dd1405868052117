import ./model { Model, Step }

fn read_back(text: Str) -> List<Text> {
  parse_rules(text).map(statement => match statement {
    :place(rule) => rule.text()
    :skip(skip) => skip.text()
  })
}

fn parse_chains(text: Str) -> List<Rule> {
  parse_rules(text)
    .map(statement => if statement is :place(rule) { rule } else { panic("it has no skips") })
}

fn parse_without_lines(text: Str) -> List<Statement> {
  parse_rules(text).map(statement => match statement {
    :place(rule) => Statement.place(Rule { ..rule, line: 1 })
    :skip(skip) => Statement.skip(Skip { ..skip, line: 1 })
  })
}

fn problem(text: Str) -> Text {
  _ = parse_rules(text) catch e { return "{e.line}:{e.column}: {e.message}" }
  "accepted"
}

test "each sign is anchored at the letter before it" {
  expect read_back("&c < č <<< Č") == ["&c < č", "&č <<< Č"]
  expect read_back("&d<dž<<đ=ð&z<ž") == ["&d < dž", "&dž << đ", "&đ = ð", "&z < ž"]
  expect read_back("&[before 1] b < á <<< Á") == ["&[before 1]b < á", "&á <<< Á"]
  expect read_back("&[before 3]a <<< A") == ["&[before 3]a <<< A"]
}

test "comments, line breaks and any kind of space are skipped" {
  rules = parse_chains("# Sámi\r\n&c\u{a0}<\u{a0}č# small\r\n\r\n  <<< Č\n")
  expect rules.map(rule => (rule.letter, rule.line)) == [("č", 2), ("Č", 4)]
  expect parse_rules(" # nothing\n").is_empty()
}

test "a comment ends at any kind of line break" {
  line_break = each("\n", "\r\n", "\r", "\u{b}", "\u{c}", "\u{85}", "\u{2028}", "\u{2029}")
  expect read_back("# &a < x{line_break}&z < a") == ["&z < a"]
  expect parse_chain("a # < x{line_break}< b").1.map(rule => rule.text()) == ["&a < b"]
}

test "punctuation is quoted or escaped" {
  rules = parse_chains(`&' ' < '-' < '' < 'a''\<\#' < \& < \u010d < '\u0020x' < \U0001F600`)
  expect rules.map(rule => rule.letter) == ["-", "'", "a'<#", "&", "č", " x", "😀"]
}

test "<, =, & or # is quoted alone, or else escaped" {
  sign = each("<", "=", "&", "#")
  expect parse_chains("&a < '{sign}' < x'{sign}'y < 'x\\{sign}y'").map(rule => rule.letter)
    == ["{sign}", "x{sign}y", "x{sign}y"]

  other = each("x", " ", "<", `\<`, "-''")
  expect problem("&a < '" + each(sign + other, other + sign) + "'")
    == "1:6: these quotes hold <, =, & or # with other text: for an apostrophe, write ''"
}

// What may come between two letters. A base alphabet has no &.
table Joint | text: Str | has_reset: Bool = false {
  tight     | "<"
  spaced    | " <<< "
  equals    | " = "
  new_line  | "\n<< "
  comment   | " # it's n\n< "
  reset     | " &a<"    | true
}

// A joint and the letter after it, which is n or n'.
data Link { joint: Joint, has_apostrophe: Bool }

fn Link.letter(self, apostrophe: Str) -> Text {
  "n" + if @has_apostrophe { apostrophe } else { "" }
}

fn chain_of(links: [Link], apostrophe: Str) -> Text {
  "a < b" + links.map(link => link.joint.text + link.letter(apostrophe)).join("")
}

fn letters_read(chain: Str, is_base: Bool) -> List<Text> {
  rules = if is_base { parse_chain(chain).1 } else { parse_chains("&" + chain) }
  rules[1..].map(rule => rule.letter)
}

test "an apostrophe is either read as its writer meant, or refused with advice" (
  drawn: List<Link>,
  is_base: Bool,
) {
  links = drawn.filter(link => not (is_base and link.joint.has_reset))
  expect letters_read(chain_of(links, each("''", `\'`)), is_base)
    == links.map(link => link.letter("'"))

  first = links.find_where(link => link.has_apostrophe) else return
  misread = letters_read(chain_of(links, "'"), is_base) catch e {
    expect e.line == chain_of(links[..=first], "'").lines().size
    expect "{e.message}".ends_with("for an apostrophe, write ''")
    return
  }

  panic("bare apostrophes were read as the letters {misread}")
}

test "a letter is the same however its accent is encoded" {
  expect parse_rules("&c < c\u{30c}") == parse_rules("&c < \u{10d}")
}

test "a mistake is reported with its place" {
  expect problem("c < č") == "1:1: rules begin with &, as in &c < č"
  expect problem("&c") == "1:3: expected <, <<, <<< or ="
  expect problem("&c <<<< č") == "1:4: expected <, <<, <<< or ="
  expect problem("&c < č\n&d <") == "2:5: expected a letter"
  expect problem("&c < c h") == "1:8: expected <, <<, <<<, = or &"
  expect problem("&a << æ/e") == "1:8: / is reserved: to use it in a letter, write '/'"
  expect problem("&a < 'b\n'") == "1:6: this quote isn't closed: for an apostrophe, write ''"
  expect problem("&[last]a < b") == "1:2: expected [before 1], [before 2] or [before 3]"
  expect problem("&[before 1]b << á") == "1:18: the first sign after [before 1] has to be <"
  expect problem("&a < b\u{200b}")
    == `1:7: there's an invisible character here: remove it, or write \u200B`
  expect problem("&a < " + each(`\t`, `\u12`, `\uD800`, `\UFFFFFFFF`, `\`))
    == `1:6: expected an escape such as \u010D, \U0001F600 or \-`
}

test "a skip list has characters, written as letters are" {
  expect read_back(`[skip '-' ' ' '' ʹ \u00AD]`)
    == [`[skip \-]`, "[skip ' ']", `[skip \']`, "[skip ʹ]", `[skip \u00AD]`]
  expect read_back(`[skip c\u030C ']' \] ]`) == ["[skip č]", `[skip \]]`, `[skip \]]`]
  expect parse_rules("[skip # two\n  a\n  b # ]\n]")
    == [:skip(Skip { mark: "a", line: 2 }), :skip(Skip { mark: "b", line: 3 })]
}

test "a skip list may stand wherever & may, and ends the chain before it" {
  expect read_back("&a<b[skip c][skip d]&e<f") == ["&a < b", "[skip c]", "[skip d]", "&e < f"]
  expect problem("&a < b [skip c] < d") == "1:17: rules begin with &, as in &c < č"
  expect problem("&a < [skip c]") == "1:6: expected a letter"
  expect problem("&a [skip c]") == "1:4: expected <, <<, <<< or ="
}

test "a mistake in a skip list is reported with its place" {
  expect problem(each("\n[skip]", "\n[skip \n]"))
    == "2:1: this list is empty: name a character, as in [skip '-']"
  expect problem("\n[skip" + each("", " a\n", " a\n&b < c", " a\n[skip b]", " #]", " <]"))
    == "2:1: this list isn't closed: end it with ], and quote punctuation in it"
  expect problem("[skip a\n nj]") == "2:2: nj is several characters, and a mark has to be one"
  expect problem("[skip b\u{30c}]")
    == "1:7: b\u{30c} is several characters, and a mark has to be one"
  expect problem("[skip -]") == "1:7: - is reserved: to use it in a letter, write '-'"
  expect problem("[skips]") == "1:6: expected a space after [skip"
}

test "a base alphabet can't skip" {
  expect parse_chain(each("\n[skip a]", "a < b\n[skip a]", "a\n< b[skip a]")) fails ParseError {
    line: 2,
    message: "a base alphabet can't skip: put [skip …] in the rules",
    ..,
  }
}

test "any letter reads back as it was written" (text: Text) {
  letter = unicode.nfc(text + each("a", " ", "'", "\\", "\u{301}", "\n", "\u{feff}", "\u{e0001}"))
  rule = Rule { anchor: letter, level: :letter, letter }
  expect parse_rules(rule.text()) == [:place(rule)]
}

test "any mark reads back as it was written" (drawn: Char) {
  mark = unicode.nfc("{each(drawn, ' ', '\'', '[', ']', '#', '\u{ad}', '\u{301}', '\u{344}')}")
  statements = List.filled(2, Statement.skip(Skip { mark }))
  if mark.char_count() == 1 {
    expect parse_rules(write_rules(statements)) == statements
  } else {
    expect parse_rules(write_rules(statements)) fails
  }
}

test "rules are written in chains" {
  text = "&c < č <<< Č\n&[before 1]Č < x = y\n&c << z\n[skip a \\-]\n&z < a\n[skip b]\n"
  expect write_rules(parse_rules(text)) == text
  expect write_rules([]) == ""
}

test "any rules read back as they were written" (steps: List<Step>) {
  rules = parse_without_lines(Model(steps).rules)
  expect parse_without_lines(write_rules(rules)) == rules
}

test "any text is read or refused" (pieces: List<u8>) {
  choices = [
    "&", "<", "=", "'", "\\", "u", "0", "č", " ", "\n", "#", "[before 1]", "&a<", "[skip ", "]",
  ]
  _ = problem(pieces.map(piece => choices[Int(piece) % choices.size]).join(""))
}
