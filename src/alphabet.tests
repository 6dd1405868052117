import ./model { Model, Step, small_base }

fn applied(rules: Str) -> Text {
  Alphabet.parse(small_base).with_rules(notation.parse_rules(rules)).text()
}

test "a new letter goes after the anchor and its weaker forms" {
  expect applied("&a < á <<< Á") == "a <<< A < á <<< Á < b <<< B < c"
  expect applied("&a << á <<< Á") == "a <<< A << á <<< Á < b <<< B < c"
  expect applied("&a <<< ª") == "a <<< ª <<< A < b <<< B < c"
  expect applied("&a = á") == "a = á <<< A < b <<< B < c"
}

test "the later of two rules with one anchor goes closer to it" {
  expect applied("&c < x &c < y") == "a <<< A < b <<< B < c < y < x"
}

test "a rule moves only the letter that it names" {
  expect applied("&c < a") == "A < b <<< B < c < a"
  expect applied("&c < a <<< A") == "b <<< B < c < a <<< A"
}

test "a letter can go before another" {
  expect applied("&[before 1]A < x <<< X") == "x <<< X < a <<< A < b <<< B < c"
  expect applied("&[before 3]b <<< B") == "a <<< A < B <<< b < c"
}

test "a rule that can't be applied is refused" {
  expect applied("&c < č\n&ab < x") fails RuleError {
    line: 2,
    message: "ab isn't in the alphabet yet, so it can't follow &",
  }

  expect applied("&c < č < č") fails RuleError {
    line: 1,
    message: "č can't be placed next to itself",
  }
}

test "a mark leaves the alphabet, and the other letters differ as they did" {
  expect applied("[skip a]") == "A < b <<< B < c"
  expect applied("[skip b b x]") == "a <<< A < B < c"
}

test "a later rule makes a mark a letter again" {
  alphabet =
    Alphabet.parse(small_base).with_rules(notation.parse_rules("[skip a b]\n&c < a [skip b]"))
  expect alphabet.text() == "A < B < c < a"
  expect alphabet.marks == Map.of_pairs([("b", 2)])
}

test "a mark can't be an anchor, and the only letter can't be skipped" {
  expect applied("[skip a]\n&{each("", "[before 1]")}a < x") fails RuleError {
    line: 2,
    message: "a is skipped, so it can't follow &",
  }

  expect applied("[skip a A b B x]\n[skip c]") fails RuleError {
    line: 2,
    message: "c is the alphabet's only letter, so it can't be skipped",
  }
}

test "a base alphabet has at least one letter, and none twice" {
  expect Alphabet.parse("a < b\n< a") fails RuleError { line: 2, message: "a is listed twice" }
  expect Alphabet.parse(each("", "&a < b", "a < b &a < c", "a b")) fails
  expect Alphabet.latin().entries.size == 4 + 10 + 2 * 26
}

test "rules place letters as the model does" (steps: List<Step>) {
  expected = Model(steps)
  expect applied(expected.rules) == expected.chain()
  expect Alphabet.parse(small_base).with_rules(notation.parse_rules(expected.rules)).marks
    == expected.marks
}
