import ./helpers { chain_text, small_with }
import ./model { Model, Step }

fn chain_after(rules: Str) -> Text { chain_text(small_with(rules)) }

test "a new letter goes after the anchor and its weaker forms" {
  expect chain_after("&a < á <<< Á") == "a <<< A < á <<< Á < b <<< B < c"
  expect chain_after("&a << á <<< Á") == "a <<< A << á <<< Á < b <<< B < c"
  expect chain_after("&a <<< ª") == "a <<< ª <<< A < b <<< B < c"
  expect chain_after("&a = á") == "a = á <<< A < b <<< B < c"
}

test "the later of two rules with one anchor goes closer to it" {
  expect chain_after("&c < x &c < y") == "a <<< A < b <<< B < c < y < x"
}

test "a rule moves only the letter that it names" {
  expect chain_after("&c < a") == "A < b <<< B < c < a"
  expect chain_after("&c < a <<< A") == "b <<< B < c < a <<< A"
}

test "a letter can go before another" {
  expect chain_after("&[before 1]A < x <<< X") == "x <<< X < a <<< A < b <<< B < c"
  expect chain_after("&[before 3]b <<< B") == "a <<< A < B <<< b < c"
}

test "a rule that can't be applied is refused" {
  expect chain_after("&c < č\n&ab < x") fails RuleError {
    line: 2,
    message: "ab isn't in the alphabet yet, so it can't follow &",
  }

  expect chain_after("&c < č < č") fails RuleError {
    line: 1,
    message: "č can't be placed next to itself",
  }
}

test "a mark leaves the alphabet, and the other letters differ as they did" {
  expect chain_after("[skip a]") == "A < b <<< B < c"
  expect chain_after("[skip b b x]") == "a <<< A < B < c"
}

test "a later rule makes a mark a letter again" {
  alphabet = small_with("[skip a b]\n&c < a [skip b]")
  expect chain_text(alphabet) == "A < B < c < a"
  expect alphabet.marks == Map.of_pairs([("b", 2)])
}

test "a mark can't be an anchor, and the only letter can't be skipped" {
  expect chain_after("[skip a]\n&{each("", "[before 1]")}a < x") fails RuleError {
    line: 2,
    message: "a is skipped, so it can't follow &",
  }

  expect chain_after("[skip a A b B x]\n[skip c]") fails RuleError {
    line: 2,
    message: "c is the alphabet's only letter, so it can't be skipped",
  }
}

test "a base alphabet has at least one letter, and none twice" {
  expect Alphabet.parse("a < b\n< a") fails RuleError { line: 2, message: "a is listed twice" }
  expect Alphabet.parse(each("", "&a < b", "a < b &a < c", "a b")) fails
  expect Alphabet.latin().entries.size == 4 + 10 + 2 * 26
}

test "rules place letters as the model does" (steps: List<Step>) {
  expected = Model(steps)
  expect chain_after(expected.rules) == expected.chain()
  expect small_with(expected.rules).marks == expected.marks
}
