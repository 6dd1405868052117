// Shortcuts that several modules' tests share. These call the program's code, so model.tests
// mustn't use them.
import ./alphabet { Alphabet }
import ./model { small_base }
import ./notation { written }

pub fn applied(base: Alphabet, rules: Str) -> Alphabet {
  base.with_rules(notation.parse_rules(rules))
}

pub fn latin_with(rules: Str) -> Alphabet { applied(Alphabet.latin(), rules) }

pub fn small_with(rules: Str) -> Alphabet { applied(Alphabet.parse(small_base), rules) }

// Writes the alphabet on one line, as the model's `chain` does.
pub fn chain_text(alphabet: Alphabet) -> Text {
  var text = written(alphabet.entries[0].letter)
  for entry in alphabet.entries[1..] { text.add(" {entry.level.sign} {written(entry.letter)}") }
  text
}

pub fn placed_letters(rules: Str) -> List<Text> {
  notation.parse_rules(rules)
    .filter_map(statement => if statement is :place(rule) { some(copy rule.letter) } else { none })
}
