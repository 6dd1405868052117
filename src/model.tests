// A slow, plain model of the spec, which calls none of the program's code. It gives each letter
// four numbers, one for each sign, and renumbers its neighbors to make room for a new one.

pub const small_base = "a <<< A < b <<< B < c"

// There are few letters, so that rules often move the same one, and sequences overlap. `typed` is
// how a rule spells the letter, and `shown` is how the program should write it.
pub table Letter | text: Str  | typed: Str  | shown: Str {
  a              | "a"        | "a"         | "a"
  capital_a      | "A"        | "A"         | "A"
  b              | "b"        | "b"         | "b"
  capital_b      | "B"        | "B"         | "B"
  c              | "c"        | "c"         | "c"
  c_caron        | "č"        | "č"         | "č"
  c_caron_apart  | "č"        | "c\u{30c}"  | "č"
  b_caron        | "b\u{30c}" | "b\u{30c}"  | "b\u{30c}"
  caron          | "\u{30c}"  | `\u030c`    | `\u030C`
  ab             | "ab"       | "ab"        | "ab"
  bc             | "bc"       | "bc"        | "bc"
  abc            | "abč"      | "abč"       | "abč"
  abc_apart      | "abč"      | `abc\u030C` | "abč"
  hyphen         | "-"        | "'-'"       | `\-`
  space          | " "        | "' '"       | "' '"
  ampersand      | "&"        | `\&`        | `\&`
  c_apostrophe   | "c'"       | "c''"       | `c\'`
}

pub table Sign | text: Str {
  letter       | "<"
  accent       | "<<"
  case         | "<<<"
  same         | "="
}

// The characters that rules skip. Some are letters, some are parts of letters, and é is neither.
pub table Mark | text: Str | typed: Str {
  hyphen       | "-"       | "'-'"
  space        | " "       | "' '"
  apostrophe   | "'"       | "''"
  caron        | "\u{30c}" | `\u030c`
  a            | "a"       | "a"
  capital_b    | "B"       | "B"
  c            | "c"       | "c"
  c_caron      | "č"       | "c\u{30c}"
  e_acute      | "é"       | "é"
}

// A step places a letter. If both its coins are true, it goes on to skip its mark.
pub data Step {
  anchor: Letter,
  is_before: Bool,
  sign: Sign,
  letter: Letter,
  coins: (Bool, Bool) = (false, false),
  mark: Mark = :hyphen,
}

// `rules` has the steps that were taken, in the program's notation, with a line for each rule.
// `marks` has the line that last skipped each mark.
pub data Model { numbers: Map<Text, List<Int>>, marks: Map<Text, Int>, rules: Text }

// Takes the steps from the small base. An anchor that isn't defined yet is swapped for one that is,
// and a rule that would place a letter next to itself, or skip the only letter, is left out.
pub fn Model.new(steps: [Step]) -> Model {
  var model = Model { numbers: Map(), marks: Map(), rules: "" }
  model.numbers["a"] = [0, 0, 0, 0]
  model.numbers["A"] = [0, 0, 1, 0]
  model.numbers["b"] = [1, 0, 0, 0]
  model.numbers["B"] = [1, 0, 1, 0]
  model.numbers["c"] = [2, 0, 0, 0]
  for step in steps {
    defined = Letter.all.filter(letter => model.numbers.has(letter.text))
    anchor = if defined.has(step.anchor) {
      step.anchor
    } else {
      defined[Int(step.anchor) % defined.size]
    }

    if anchor.text != step.letter.text { model.take_step(Step { ..step, anchor }) }
    if step.coins == (true, true) and model.numbers.keys() != [step.mark.text] {
      model.skip(step.mark)
    }
  }

  model
}

fn Model.take_step(edit self, step: Step) {
  depth = Int(step.sign)
  is_before = step.is_before and step.sign != :same
  anchor = copy (@numbers.get(step.anchor.text) else panic("the anchor is defined"))
  number = if is_before { anchor[depth] } else { anchor[depth] + 1 }
  for letter in @numbers.keys() {
    edit other = @numbers.get(letter) else panic("it's a key")
    if other[..depth] == anchor[..depth] and other[depth] >= number { other[depth] += 1 }
  }

  @numbers[step.letter.text] =
    List.filled_by(4, i => if i < depth { anchor[i] } else if i == depth { number } else { 0 })
  @marks.swap_remove(step.letter.text)
  option = if is_before { "[before {depth + 1}]" } else { "" }
  @rules.add("&{option}{step.anchor.typed} {step.sign.text} {step.letter.typed}\n")
}

fn Model.skip(edit self, mark: Mark) {
  @numbers.swap_remove(mark.text)
  @rules.add("[skip {mark.typed}]\n")
  @marks[mark.text] = @rules.lines().size
}

// Both are letters, and only = comes between them.
pub fn Model.are_tied(self, one: Str, other: Str) -> Bool {
  @numbers.get(one) is some(x) and @numbers.get(other) is some(y) and x[..3] == y[..3]
}

pub fn shown(text: Str) -> Text {
  if text == "'" { return `\'` }
  Letter.all.first_where(letter => letter.text == text)?.shown else text
}

pub fn Model.chain(self) -> Text {
  letters = @numbers.entry_list().sorted_by(entry => entry.value)
  var chain = shown(letters[0].key)
  for at in 1..letters.size {
    sign = Sign.all.first_where(
      sign => letters[at - 1].value[Int(sign)] != letters[at].value[Int(sign)]
    ) else panic("no two letters have the same numbers")
    chain.add(" {sign.text} {shown(letters[at].key)}")
  }

  chain
}

// The characters that words are made of. No rule defines x, é or a lone apostrophe.
pub table Character | text: Str {
  a                 | "a"
  capital_a         | "A"
  b                 | "b"
  capital_b         | "B"
  c                 | "c"
  c_caron           | "č"
  x                 | "x"
  e_acute           | "é"
  c_caron_apart     | "c\u{30c}"
  e_acute_apart     | "e\u{301}"
  caron             | "\u{30c}"
  hyphen            | "-"
  space             | " "
  apostrophe        | "'"
}

// Joins each accent to its letter, where Unicode has one character for both. It has none for b̌.
fn composed(word: Str) -> Text {
  word
    .replace("a\u{30c}", "ǎ")
    .replace("A\u{30c}", "Ǎ")
    .replace("c\u{30c}", "č")
    .replace("e\u{301}", "é")
}

// Words are short, so that they often share their letters.
pub type Spelling = List<Character> where 1 <= it.size <= 4

pub fn spell(spellings: [Spelling]) -> List<Text> {
  spellings.map(spelling => spelling.map(character => character.text).join(""))
}

// Every word of one or two characters. Drawn words seldom differ only in an accent or a case.
pub fn short_words() -> List<Text> {
  var words = List<Text>()
  for first in Character.all {
    for second in Character.all { words.push(first.text + second.text) }
    words.push(first.text)
  }

  words
}

// These are all of Unicode's mandatory line breaks.
pub table LineEnd     | text: Str {
  lf                  | "\n"
  cr_lf               | "\r\n"
  cr                  | "\r"
  vertical_tab        | "\u{b}"
  form_feed           | "\u{c}"
  next_line           | "\u{85}"
  line_separator      | "\u{2028}"
  paragraph_separator | "\u{2029}"
}

fn LineEnd.ends_a_gloss(self) -> Bool { self is :lf | :cr_lf | :cr }

pub type GlossBreak = LineEnd where not it.ends_a_gloss()
pub type GlossPiece = spelled(Spelling) | line_break(GlossBreak)

// An entry of a word list. Its gloss has any number of columns, which may be empty.
pub data Row { headword: Spelling?, gloss: List<List<GlossPiece>>, end: LineEnd }

pub fn Row.word(self) -> Text {
  spelling = @headword else return ""
  spell([spelling])[0]
}

fn column_text(column: [GlossPiece]) -> Text {
  column
    .map(piece => match piece {
      :spelled(spelling) => spell([spelling])[0]
      :line_break(end) => copy end.text
    })
    .join("")
}

pub fn Row.line(self) -> Text {
  @word() + @gloss.map(column => "\t" + column_text(column)).join("")
}

pub fn Row.is_blank(self) -> Bool {
  @line().char_list().all(c => c is ' ' | '\t' or LineEnd.all.any(end => end.text == "{c}"))
}

// Writes each row with its own line end, or with LF if that one wouldn't end its gloss.
pub fn list_text(rows: [Row]) -> Text {
  rows
    .map(row => {
      row.line() + if row.gloss.is_empty() or row.end.ends_a_gloss() { row.end.text } else { "\n" }
    })
    .join("")
}

pub fn Model.split(self, word: Str) -> List<Text> {
  text = composed(word)
  var rest = text[..], letters = List<Text>()
  while rest != "" {
    matches = @numbers.keys().filter(letter => rest.starts_with(letter))
    size = matches.map(letter => letter.size).max() else rest.first_chars(1).size
    letters.push(rest[..size])
    rest = rest[size..]
  }

  letters
}

pub fn Model.letters(self, word: Str) -> List<Text> {
  @split(word).filter(piece => not @marks.has(piece))
}

// Returns all the word's first numbers, then all its second ones, and then all its third ones.
// Last comes the whole word, with -1 for each letter and the code of each mark.
pub fn Model.key(self, word: Str) -> (List<Int>, List<Int>, List<Int>, List<Int>) {
  marks = @split(word).map(piece => if @marks.has(piece) { Int(piece.char_list()[0]) } else { -1 })
  letters = @letters(word)
    .map(letter => copy @numbers.get(letter) else [1_000_000 + Int(letter.char_list()[0]), 0, 0, 0])
  (letters.map(n => n[0]), letters.map(n => n[1]), letters.map(n => n[2]), marks)
}

pub fn Model.sorted(self, words: [Text]) -> List<Text> { words.sorted_by(word => @key(word)) }

pub fn Model.sorted_rows(self, rows: [Row]) -> List<Row> { rows.sorted_by(row => @key(row.word())) }

// Returns the index of the letter that puts one word ahead of another, and the two letters with
// their sign, as in `c < č`. Returns none if the words tie.
pub fn Model.reason(self, earlier: Str, later: Str) -> (Int, Text)? {
  (x, y) = (@key(earlier), @key(later))
  for (sign, first, second) in [
    ("<", x.0, y.0),
    ("<<", x.1, y.1),
    ("<<<", x.2, y.2),
    ("<<<<", x.3, y.3),
  ] {
    words = [earlier, later].map(word => if sign == "<<<<" { @split(word) } else { @letters(word) })
    for at in 0..second.size {
      if first.get(at) == second[at] { continue }
      left = if at < first.size { shown(words[0][at]) } else { "(end)" }
      return (at, "{left} {sign} {shown(words[1][at])}")
    }
  }

  none
}

pub fn Model.undefined(self, words: [Text]) -> List<Text> {
  letters = words.flat_map(word => @letters(word)).filter(letter => not @numbers.has(letter))
  Set.of(letters).keys().sorted()
}
