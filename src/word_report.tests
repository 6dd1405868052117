import ./helpers { latin_with, small_with }
import ./model { Letter, Model, Spelling, Step, short_words, shown, spell }

fn why(one: Str, other: Str) -> Text {
  explain_order(latin_with("&e << é <<< É\n&h < ch\n&v = w"), one, other)
}

test "a letter difference outranks earlier accents and cases" {
  expect why("dech", "Déh") == """
    Déh comes before dech.

      Déh:   D  é  h
      dech:  d  e  ch
                   ^

    Letter 3 decides: h < ch, the first letter difference.
    That outranks the case difference at letter 1 (d <<< D).
    That outranks the accent difference at letter 2 (e << é).
      h is from the base alphabet
      ch was placed by line 2: &h < ch

    """
}

test "an accent decides, and then case" {
  expect why("Ee", "eé").lines()[6..8] == [
    "Letter 2 decides: e << é, the first accent difference. The letters are the same.",
    "That outranks the case difference at letter 1 (e <<< E).",
  ]

  expect why("É", "e\u{301}").lines()[6]
    == "Letter 1 decides: é <<< É, the first case difference. The letters and accents are the same."
}

test "a shorter word comes first, and an undefined character last" {
  expect why("aø", "a").lines()[6..] == [
    "Letter 2 decides: (end) < ø, since a word comes before a longer one that starts with its letters.",
    "  ø isn't in the alphabet, so it comes after it, in Unicode order",
  ]
}

test "words can tie" {
  expect why("wa", "va") == """
    wa and va tie, so they stay in the order that the list has them.

      wa:  w  a
      va:  v  a

    """
}

fn why_with_marks(one: Str, other: Str, more_rules: Str = "") -> Text {
  explain_order(latin_with("[skip '']\n[skip '-']\n{more_rules}"), one, other)
}

test "marks are left out of the columns and the count" {
  expect why_with_marks("e-poasta", "eadni") == """
    eadni comes before e-poasta.

      eadni:     e  a  d  n  i
      e-poasta:  e  p  o  a  s  t  a
                    ^

    Letter 2 decides: a < p, the first letter difference.
      a is from the base alphabet
      p is from the base alphabet
      \\- was skipped by line 2

    """
}

test "marks get columns when they decide" {
  expect why_with_marks("guos'si", "guossi") == """
    guossi comes before guos'si.

      guossi:   g  u  o  s  s   i
      guos'si:  g  u  o  s  \\'  s  i
                            ^

    Only skipped marks differ: s <<<< \\'.
      \\' was skipped by line 1

    """
}

test "each mark is named once, in Unicode order, with the last rule that skipped it" {
  expect why_with_marks("-a-'", "-a", "[skip '']").lines()[6..] == [
    `Only skipped marks differ: (end) <<<< \-.`,
    `  \' was skipped by line 3`,
    `  \- was skipped by line 2`,
  ]
}

test "a tie names its marks too, but not one that's part of a letter" {
  expect why_with_marks("n'-", "v-", "&v = n''") == """
    n'- and v- tie, so they stay in the order that the list has them.

      n'-:  n\\'
      v-:   v
      \\- was skipped by line 2

    """
}

test "any two texts can be explained, with nothing that's unsafe to print" (a: Text, b: Text) {
  expect why(a, b).char_list().all(c => c == '\n' or not c.is_unsafe_to_print())
}

// The model's rules have a line each, which ends with a space and the letter that it places.
fn models_origin(expected: Model, letter: Str) -> Text {
  if not expected.numbers.has(letter) { return "isn't in the alphabet" }
  forms = Letter.all.filter(form => form.text == letter)
  at = expected.rules.lines()
      .find_last_where(line => forms.any(form => line.ends_with(" {form.typed}")))
    else return "is from the base alphabet"
  "was placed by line {at + 1}:"
}

// Returns how each line starts after the one that says that the letters at `decided_at` decide.
fn models_details(expected: Model, words: [Text], decided_at: Int) -> List<Text> {
  letters = words.map(word => expected.letters(word))
  var starts = List<Text>()
  for at in 0..decided_at {
    pair = expected.sorted([letters[0][at], letters[1][at]])
    (_, reason) = expected.reason(pair[0], pair[1]) else continue
    level = if reason.contains("<<<") { "case" } else { "accent" }
    starts.push("That outranks the {level} difference at letter {at + 1} ({reason}).")
  }

  for word in letters {
    letter = word.get(decided_at) else continue
    starts.push("  {shown(letter)} {models_origin(expected, letter)}")
  }

  starts
}

fn expect_models_verdict(expected: Model, alphabet: Alphabet, a: Str, b: Str) {
  words = expected.sorted([a, b])
  report = explain_order(alphabet, a, b)
  pieces = expected.split(a) + expected.split(b)
  skipped = expected.marks.keys()
    .sorted()
    .filter(mark => pieces.has(mark))
    .map(mark => "  {shown(mark)} was skipped by line {expected.marks[mark]}\n")
  expect report.ends_with(skipped.join("")) and report.count("was skipped") == skipped.size

  (at, reason) = expected.reason(words[0], words[1]) else {
    expect report.starts_with("{words[0]} and {words[1]} tie")
    return
  }

  expect report.starts_with("{words[0]} comes before {words[1]}.")
  if reason.contains("<<<<") {
    expect report.lines()[6] == "Only skipped marks differ: {reason}."
    expect report.lines().size == 7 + skipped.size
  } else {
    expect report.lines()[6].starts_with("Letter {at + 1} decides: {reason}, ")
    details = models_details(expected, words, at)
    expect report.lines().size == 7 + details.size + skipped.size
    for index, start in details { expect report.lines()[7 + index].starts_with(start) }
  }
}

test "the verdict is the model's" (steps: List<Step>, a: Spelling, b: Spelling) {
  expected = Model(steps)
  alphabet = small_with(expected.rules)
  expect_models_verdict(expected, alphabet, spell([a])[0], spell([b])[0])
}

// Neighbors differ least, so accents, case and ties often decide between them.
test "the verdict is the model's for all the neighbors in a sorted list" (steps: List<Step>) {
  expected = Model(steps)
  alphabet = small_with(expected.rules)
  words = expected.sorted(short_words())
  for at in 1..words.size {
    expect_models_verdict(expected, alphabet, words[at], words[at - 1])
  }
}
