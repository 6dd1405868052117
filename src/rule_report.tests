import ./helpers { chain_text, latin_with }
import ./model { Model, Step, small_base }

fn explained(rules: Str) -> Text {
  explain_rules(Alphabet.parse(small_base), notation.parse_rules(rules))
}

test "each kind of rule is put in words" {
  expect explained("&c < č <<< Č\n&c < ch = ĉ\n&[before 2]a << b\n&b = B") == """
    line 1  &c < č             č goes after c, as its own letter
    line 1  &č <<< Č           Č goes after č, differing only in case
    line 2  &c < ch            ch goes after c, as its own letter (2 characters that count as one letter)
    line 2  &ch = ĉ            ĉ sorts the same as ch
    line 3  &[before 2]a << b  b moves before a, differing in accent
    line 4  &b = B             B now sorts the same as b

    The resulting alphabet:
      b = B << a <<< A < c < ch = ĉ < č <<< Č

    """
}

test "each mark has a row, and those that remain follow the alphabet" {
  expect explained("[skip c '-' ' ']\n&a < c") == """
    line 1  [skip c]    c is skipped
    line 1  [skip \\-]   \\- is skipped
    line 1  [skip ' ']  ' ' is skipped
    line 2  &a < c      c goes after a, as its own letter

    The resulting alphabet:
      a <<< A < c < b <<< B
    Skipped: ' ' \\-

    """
  expect not explained("[skip c] &a < c").contains("Skipped")
}

test "a file with no rules leaves the base alphabet" {
  expect explained("") == "There are no rules.\n\nThe resulting alphabet:\n  {small_base}\n"
}

test "the alphabet that's shown can be used as a base" (steps: List<Step>) {
  alphabet = latin_with(Model(steps).rules)
  shown = wrapped_chain(alphabet)
  expect shown.lines().size > 1
  expect chain_text(Alphabet.parse(shown)) == chain_text(alphabet)
}

test "one very long letter doesn't widen the other rules' rows" (steps: List<Step>) {
  expected = Model(steps)
  (rules, anchor) = (expected.rules, model.shown(expected.numbers.keys()[0]))
  count = rules.lines().size
  expect explained("{rules}&{anchor} < {"x".repeat(5_000)}").lines()[..count]
    == explained(rules).lines()[..count]
}
