import ./model { Model, Spelling, Step, small_base, spell }

fn why(one: Str, other: Str) -> Text {
  rules = notation.parse_rules("&e << é <<< É\n&h < ch\n&v = w")
  explain_order(Alphabet.latin().with_rules(rules), one, other)
}

test "a letter difference outranks earlier accents and cases" {
  expect why("dech", "Déh") == """
    Déh comes before dech.

      Déh:   D  é  h
      dech:  d  e  ch
                   ^

    Letter 3 decides: h < ch, the first letter difference.
    That outranks the case difference at letter 1 (d <<< D).
    That outranks the accent difference at letter 2 (e << é).
      h is from the base alphabet
      ch was placed by line 2: &h < ch

    """
}

test "an accent decides, and then case" {
  expect why("Ee", "eé").lines()[6..8] == [
    "Letter 2 decides: e << é, the first accent difference. The letters are the same.",
    "That outranks the case difference at letter 1 (e <<< E).",
  ]

  expect why("É", "e\u{301}").lines()[6]
    == "Letter 1 decides: é <<< É, the first case difference. The letters and accents are the same."
}

test "a shorter word comes first, and an undefined character last" {
  expect why("aø", "a").lines()[6..] == [
    "Letter 2 decides: (end) < ø, since a word comes before a longer one that starts with its letters.",
    "  ø isn't in the alphabet, so it comes after it, in Unicode order",
  ]
}

test "words can tie" {
  expect why("wa", "va") == """
    wa and va tie, so they stay in the order that the list has them.

      wa:  w  a
      va:  v  a

    """
}

test "any two texts can be explained, with nothing that's unsafe to print" (a: Text, b: Text) {
  expect why(a, b).char_list().all(c => c == '\n' or not c.is_unsafe_to_print())
}

test "the verdict is the model's" (steps: List<Step>, a: Spelling, b: Spelling) {
  expected = Model(steps)
  words = expected.sorted(spell([a, b]))
  alphabet = Alphabet.parse(small_base).with_rules(notation.parse_rules(expected.rules))
  report = explain_order(alphabet, spell([a])[0], spell([b])[0])
  (x, y) = (expected.key(words[0]), expected.key(words[1]))
  if x == y {
    expect report.starts_with("{words[0]} and {words[1]} tie")
  } else {
    sign = if x.0 != y.0 { "<" } else if x.1 != y.1 { "<<" } else { "<<<" }
    expect report.starts_with("{words[0]} comes before {words[1]}.")
    expect report.lines()[6].contains(" {sign} ")
  }
}
