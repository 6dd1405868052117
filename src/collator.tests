import ./helpers { chain_text, latin_with, small_with }
import ./model { Model, Spelling, Step, short_words, spell }

fn sorted(rules: Str, words: Str) -> Text {
  Collator(latin_with(rules)).sort(words.split(' ').list()).map(word => word.spelling).join(" ")
}

test "č is its own letter after c, with a capital form" {
  expect sorted("&c < č <<< Č", "dálvi Čáhci čáhci cuoppu Cuoppu")
    == "cuoppu Cuoppu čáhci Čáhci dálvi"
}

test "a letter anywhere outranks an accent, which outranks case" {
  expect sorted("&e << é <<< É", "eb Éa éa Ea ea") == "ea Ea éa Éa eb"
  expect sorted("&e << é <<< É", "eé Ee ée eea É") == "É Ee eé ée eea"
}

test "the longest defined sequence is matched first" {
  collator = Collator(latin_with("&d < dz < dzs &z < zs < abcd"))
  expect collator.split("dzsdzdzszs") == ["dzs", "dz", "dzs", "zs"]
  expect collator.split("abcabcd") == ["a", "b", "c", "abcd"]
  expect collator.split("").is_empty()
  expect sorted("&h < ch", "chata hrad cibule ich") == "cibule hrad chata ich"
}

test "a character that isn't in the alphabet stands alone" {
  expect Collator(latin_with("&h < ch")).split("øch😀😀\u{301}ch!")
    == ["ø", "ch", "😀", "😀", "\u{301}", "ch", "!"]
}

test "an accent that's typed apart sorts the same, and stays as it was typed" {
  expect sorted("&c < č", "d c\u{30c}a \u{10d}a cz") == "cz c\u{30c}a \u{10d}a d"
  expect sorted("&c < č", "d \u{10d}a c\u{30c}a cz") == "cz \u{10d}a c\u{30c}a d"
}

test "two accents on a letter can be typed in either order" {
  (one, other) = ("a\u{323}\u{302}", "a\u{302}\u{323}")
  expect sorted("&a < {other}", "b {other} ậ {one} az") == "az {other} ậ {one} b"
}

test "the base alphabet has punctuation, then digits, then each letter and its capital" {
  letters = "abcdefghijklmnopqrstuvwxyz".char_list().map(c => "{c} <<< {"{c}".upper_ascii()}")
  expect chain_text(Alphabet.latin())
    == `' ' < \- < \' < \. < 0 < 1 < 2 < 3 < 4 < 5 < 6 < 7 < 8 < 9 < ` + letters.join(" < ")
  expect sorted("", "ab a1 a.b a'b a-c a") == "a a-c a'b a.b a1 ab"
}

test "a character that isn't in the alphabet comes last" {
  expect sorted("&z < ž", "é ž ! \u{10ffff} z") == "z ž ! é \u{10ffff}"
}

test "marks only decide when letters, accents and case tie" {
  expect sorted("&e << é [skip '-' '.']", "eb éa Ea -ea e.a e-a ea-- ea- ea . -")
    == "- . ea ea- ea-- e-a e.a -ea Ea éa eb"
  expect sorted("&v = w [skip '-']", "-v w- v- w v") == "w v w- v- -v"
  expect sorted(`[skip \u0000]`, "\u{0}a a\u{0} a") == "a a\u{0} \u{0}a"
}

test "a word is split with its marks still in it" {
  expect sorted("[skip '-' '' '.']\n&n < nj < n''\n&z < '.'", "n'a nja n.a nu n-ja oa nka 'nb ni")
    == "'nb ni n-ja nka nu n.a nja n'a oa"
}

fn expect_models_order(steps: [Step], words: [Text]) {
  expected = Model(steps)
  collator = Collator(small_with(expected.rules))
  expect collator.sort(words.map(word => word[..])).map(word => copy word.spelling)
    == expected.sorted(words)
}

test "words sort as in the model" (steps: List<Step>, spellings: List<Spelling>) {
  expect_models_order(steps, spell(spellings))
}

test "all the words of one or two characters sort as in the model" (steps: List<Step>) {
  expect_models_order(steps, short_words())
}
