import ./model { Model, Spelling, Step, small_base, spell }
import ./notation

fn latin_with(rules: Str) -> Collator {
  Collator(Alphabet.latin().with_rules(notation.parse_rules(rules)))
}

fn sorted(rules: Str, words: Str) -> Text {
  latin_with(rules).sort(words.split(' ').list()).map(word => word.spelling).join(" ")
}

test "č is its own letter after c, with a capital form" {
  expect sorted("&c < č <<< Č", "dálvi Čáhci čáhci cuoppu Cuoppu")
    == "cuoppu Cuoppu čáhci Čáhci dálvi"
}

test "a letter anywhere outranks an accent, which outranks case" {
  expect sorted("&e << é <<< É", "eb Éa éa Ea ea") == "ea Ea éa Éa eb"
  expect sorted("&e << é <<< É", "eé Ee ée eea É") == "É Ee eé ée eea"
}

test "the longest defined sequence is matched first" {
  collator = latin_with("&d < dz < dzs &z < zs < abcd")
  expect collator.split("dzsdzdzszs") == ["dzs", "dz", "dzs", "zs"]
  expect collator.split("abcabcd") == ["a", "b", "c", "abcd"]
  expect collator.split("").is_empty()
  expect sorted("&h < ch", "chata hrad cibule ich") == "cibule hrad chata ich"
}

test "an accent that's typed apart sorts the same, and stays as it was typed" {
  expect sorted("&c < č", "d c\u{30c}a \u{10d}a cz") == "cz c\u{30c}a \u{10d}a d"
  expect sorted("&c < č", "d \u{10d}a c\u{30c}a cz") == "cz \u{10d}a c\u{30c}a d"
}

test "a character that isn't in the alphabet comes last" {
  expect sorted("&z < ž", "é ž ! \u{10ffff} z") == "z ž ! é \u{10ffff}"
}

test "words sort as in the model" (steps: List<Step>, spellings: List<Spelling>) {
  expected = Model(steps)
  words = spell(spellings)
  collator = Collator(Alphabet.parse(small_base).with_rules(notation.parse_rules(expected.rules)))
  expect collator.sort(words.map(word => word[..])).map(word => copy word.spelling)
    == expected.sorted(words)
}
