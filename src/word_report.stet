// Explains why one word comes before another.
import unicode
import ./alphabet { Alphabet }
import ./collator { Collator, keys_order_words }
import ./escapes { printable }
import ./notation { written }
import ./ranks { Decision, Difference, deciding_difference, precedes }
import ./reading { Reading, contrast, is_reading }
import ./word_order { puts_first, sorts_before, word_pieces }

// Two words in their order, and the difference that decides it unless they tie.
data Verdict { first: Reading, second: Reading, deciding: Decision? }

fn Verdict.new(collator: Collator, one: Str, other: Str) -> Verdict {
  spec entries = collator.entries
  claim is_reading(collator, result.first) and is_reading(collator, result.second)
  claim if sorts_before(entries, collator.marks, other, one) {
    result.first.spelling == other and result.second.spelling == one
  } else {
    result.first.spelling == one and result.second.spelling == other
  }

  claim (result.deciding is not none)
    == sorts_before(entries, collator.marks, result.first.spelling, result.second.spelling)
  claim if result.deciding is some(found) {
    puts_first(
      entries,
      collator.marks,
      word_pieces(entries, result.first.spelling),
      word_pieces(entries, result.second.spelling),
      found,
    )
  }

  var first = Reading(collator, one), second = Reading(collator, other)
  spec a = word_pieces(entries, one)
  spec b = word_pieces(entries, other)
  proof keys_order_words(collator, a, b, first.key, second.key)
  proof keys_order_words(collator, b, a, second.key, first.key)
  if second.key.precedes(first.key) { swap(edit first, edit second) }
  deciding = first.key.decision(second.key)
  Verdict { first, second, deciding }
}

pub fn explain_order(alphabet: Alphabet, one: Str, other: Str) -> Text {
  Verdict { first, second, deciding } = Verdict(Collator(alphabet), one, other)
  names = (printable(first.spelling), printable(second.spelling))
  table = letter_table(first, second, deciding)
  skipped = mark_origins(alphabet, first.pieces + second.pieces)
  decision = deciding
    else return "{names.0} and {names.1} tie, so they stay in the order that the list has them.\n\n"
      + table
      + skipped

  reasons = match decision {
    :by_letters(difference) => letter_decision(first, second, difference)
      + outranked(first, second, difference.at)
      + origin(alphabet, first.letters.get(difference.at))
      + origin(alphabet, second.letters.get(difference.at))
    :by_marks(_) => "Only skipped marks differ: {contrast(first, second, decision)}.\n"
  }

  "{names.0} comes before {names.1}.\n\n{table}\n{reasons}{skipped}"
}

// Shows each word's letters in columns, with ^ under the ones that decide. Marks only get columns
// if they decide.
fn letter_table(first: Reading, second: Reading, deciding: Decision?) -> Text {
  var rows = [first, second].map(word => {
    cells = if deciding is some(:by_marks(_)) { word.pieces } else { word.letters }
    ["", "{printable(word.spelling)}:"] + cells.map(written)
  })

  if deciding is some(:by_letters(Difference { at, .. }) | :by_marks(at)) {
    rows.push(List.filled(2 + at, "") + ["^"])
  }

  unicode.format_table(rows, [])
}

fn letter_decision(first: Reading, second: Reading, difference: Difference) -> Text {
  place = "Letter {difference.at + 1} decides: {contrast(first, second, :by_letters(difference))}"
  if difference.at == first.letters.size {
    return "{place}, since a word comes before a longer one that starts with its letters.\n"
  }

  match difference.level {
    :letter => "{place}, the first letter difference.\n"
    :accent => "{place}, the first accent difference. The letters are the same.\n"
    :case => "{place}, the first case difference. The letters and accents are the same.\n"
    :same => panic("letters that sort the same decide nothing")
  }
}

// Lists the weaker differences that a reader meets before the one that decides.
fn outranked(first: Reading, second: Reading, decided_at: Size) -> Text {
  var text = ""
  for at in 0..decided_at {
    (a, b) = (first.key.letters[at..=at], second.key.letters[at..=at])
    Difference { level, .. } = deciding_difference(a, b) else continue
    difference = Decision.by_letters(Difference { level, at })
    pair = if precedes(a, b) {
      contrast(first, second, difference)
    } else {
      contrast(second, first, difference)
    }

    text.add("That outranks the {level.name} difference at letter {at + 1} ({pair}).\n")
  }

  text
}

fn origin(alphabet: Alphabet, letter: Str?) -> Text {
  known = letter else return ""
  name = written(known)
  at = alphabet.find(known)
    else return "  {name} isn't in the alphabet, so it comes after it, in Unicode order\n"
  rule = alphabet.entries[at].placed_by else return "  {name} is from the base alphabet\n"
  "  {name} was placed by line {rule.line}: {rule.text()}\n"
}

fn mark_origins(alphabet: Alphabet, pieces: [Text]) -> Text {
  var text = ""
  for piece in Set.of(pieces).keys().sorted() {
    line = alphabet.marks.get(piece) else continue
    text.add("  {written(piece)} was skipped by line {line}\n")
  }

  text
}
