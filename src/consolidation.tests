import ./helpers { applied, chain_text, latin_with, placed_letters }
import ./model { Letter, Model, Sign, Step, small_base }

fn from_latin(rules: Str) -> Text { consolidate(Alphabet.latin(), latin_with(rules)) }

test "scattered rules are joined, in the alphabet's order" {
  expect from_latin("&z < ž &c < č &z < ø &č <<< Č &ž <<< Ž") == "&c < č <<< Č\n&z < ø < ž <<< Ž\n"
}

test "rules that are overridden or change nothing are left out" {
  expect from_latin("&z < á <<< Á &a << á <<< Á &a < b <<< B") == "&a << á <<< Á\n"
  expect from_latin("&z < b &a < b <<< B") == ""
}

test "a letter stays put when its anchor moves away" {
  expect from_latin("&c < č &z < c <<< C") == "&b < č\n&z < c <<< C\n"
}

test "a letter can come first, and punctuation is escaped" {
  expect from_latin("&[before 1]' ' < '&' << '#'") == "&[before 1]' ' < \\& << \\#\n"
  base = Alphabet.parse("a")
  expect consolidate(base, applied(base, "&a < x << a")) == "&[before 2]a << x\n"
  expect consolidate(base, applied(base, "&a < x = a")) == "&[before 1]a < x = a\n"
}

test "a letter that holds signs is written with escapes, since quotes would be refused" {
  expect from_latin(`&n < 'n \<\= N' < '&'x'#'`) == `&n < n\u0020\<\=\u0020N < \&x\#` + "\n"
}

test "a form that goes before its letter leaves that letter alone" {
  rules = each("&[before 2]s << š <<< Š\n", "&[before 3]a <<< A\n", "&r < ř\n&[before 2]s << š\n")
  expect from_latin(rules) == rules
}

test "a letter is placed again if its earlier equal has moved" {
  base = Alphabet.parse("u < v = w < y < z")
  expect consolidate(base, applied(base, "&v = x &z < v")) == "&u < x = w\n&z < v\n"
}

test "the marks that remain are skipped on the last line" {
  expect from_latin("[skip '-' ''] &c < č <<< Č &z < '' [skip ' ' '-']")
    == "&c < č <<< Č\n&z < \\'\n[skip ' ' \\-]\n"
  expect from_latin("[skip '-'] &' ' < '-'") == ""
  expect from_latin("&z < ʹ < ž [skip ʹ]") == "&z < ž\n[skip ʹ]\n"
  base = Alphabet.parse("a")
  expect consolidate(base, applied(base, "&a < x [skip a]")) == "&[before 1]a < x\n[skip a]\n"
}

test "the check on the written text refuses any other alphabet" {
  base = Alphabet.parse(small_base)
  target = applied(base, "&a < x <<< X")
  expect gives(base, "&A < x <<< X", target)
  wrong = each("", "&a < x", "&a < x << X", "&a < X <<< x", "&a < x <<< X < y", "&y < x", "&a <")
  expect not gives(base, wrong, target)
  expect not gives(base, "&a < x <<< X [skip y]", target)
}

fn expect_same_order(steps: [Step]) {
  expected = Model(steps)
  base = Alphabet.parse(small_base)
  text = consolidate(base, applied(base, expected.rules))
  expect chain_text(applied(base, text)) == expected.chain()
  expect applied(base, text).sorted_marks() == expected.marks.keys().sorted()
  expect consolidate(base, applied(base, text)) == text
  letters = placed_letters(text)
  expect Set.of(letters).size == letters.size
}

test "consolidated rules give the model's alphabet" (steps: List<Step>) { expect_same_order(steps) }

test "every two rules on four letters consolidate to the model's alphabet" {
  letters = [Letter.a, Letter.capital_a, Letter.b, Letter.c_caron]
  var steps = List<Step>()
  for anchor in letters {
    for letter in letters.filter(other => other != anchor) {
      for sign in Sign.all {
        for is_before in [false, true] { steps.push(Step { anchor, is_before, sign, letter }) }
      }
    }
  }

  for first in steps {
    expect_same_order([first])
    for second in steps { expect_same_order([first, second]) }
  }
}
