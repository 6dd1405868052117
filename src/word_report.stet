// Explains why one word comes before another.
import unicode
import ./alphabet { Alphabet }
import ./collator { Collator, ranks_order_letters }
import ./notation { printable, written }
import ./ranks { Difference, Rank, deciding_difference, precedes }
import ./word_order { decides, sorts_before, word_letters }

// A word as the collator reads it.
data Reading { spelling: Text, letters: List<Text>, ranks: List<Rank> }

spec fn is_reading(collator: Collator, word: Reading) -> Bool {
  letters = word_letters(collator.entries, word.spelling)
  collator.has_ranks(letters, word.ranks)
    and word.letters.size == letters.size
    and every i in 0..letters.size { word.letters[i] == letters[i] }
}

fn Reading.new(collator: Collator, spelling: Str) -> Reading {
  claim result.spelling == spelling and is_reading(collator, result)

  text = unicode.nfc(spelling)
  letters = collator.split(text).map(letter => copy letter)
  Reading { spelling, letters, ranks: collator.word_ranks(spelling) }
}

fn Reading.written_at(self, at: Size) -> Text {
  if @letters.get(at) is some(letter) { written(letter) } else { "(end)" }
}

// Writes a difference in the notation of rules, as in `c < č`.
fn contrast(first: Reading, second: Reading, difference: Difference) -> Text {
  "{first.written_at(difference.at)} {difference.level.sign} {second.written_at(difference.at)}"
}

// Says in a few signs why `earlier` comes before `later`.
pub fn short_reason(collator: Collator, earlier: Str, later: Str) -> Text {
  (first, second) = (Reading(collator, earlier), Reading(collator, later))
  difference = deciding_difference(first.ranks, second.ranks) else return "a tie"
  contrast(first, second, difference)
}

// Two words in their order, and the difference that decides it unless they tie.
data Verdict { first: Reading, second: Reading, deciding: Difference? }

fn Verdict.new(collator: Collator, one: Str, other: Str) -> Verdict {
  spec entries = collator.entries
  claim is_reading(collator, result.first) and is_reading(collator, result.second)
  claim if sorts_before(entries, other, one) {
    result.first.spelling == other and result.second.spelling == one
  } else {
    result.first.spelling == one and result.second.spelling == other
  }

  claim (result.deciding is not none)
    == sorts_before(entries, result.first.spelling, result.second.spelling)
  claim if result.deciding is some(found) {
    decides(
      entries,
      word_letters(entries, result.first.spelling),
      word_letters(entries, result.second.spelling),
      found.level,
      found.at,
    )
  }

  var first = Reading(collator, one), second = Reading(collator, other)
  spec a = word_letters(entries, one)
  spec b = word_letters(entries, other)
  proof ranks_order_letters(collator, a, b, first.ranks, second.ranks)
  proof ranks_order_letters(collator, b, a, second.ranks, first.ranks)
  if precedes(second.ranks, first.ranks) { swap(edit first, edit second) }
  deciding = deciding_difference(first.ranks, second.ranks)
  Verdict { first, second, deciding }
}

pub fn explain_order(alphabet: Alphabet, one: Str, other: Str) -> Text {
  Verdict { first, second, deciding } = Verdict(Collator(alphabet), one, other)
  names = (printable(first.spelling), printable(second.spelling))
  difference = deciding
    else return "{names.0} and {names.1} tie, so they stay in the order that the list has them.\n\n"
      + letter_table(first, second, none)

  "{names.0} comes before {names.1}.\n\n{letter_table(first, second, difference.at)}\n"
    + decision(first, second, difference)
    + outranked(first, second, difference.at)
    + origin(alphabet, first.letters.get(difference.at))
    + origin(alphabet, second.letters.get(difference.at))
}

// Shows each word's letters in columns, with a mark under the ones that decide.
fn letter_table(first: Reading, second: Reading, marked: Size?) -> Text {
  var rows =
    [first, second].map(word => ["", "{printable(word.spelling)}:"] + word.letters.map(written))
  if marked is some(at) { rows.push(List.filled(2 + at, "") + ["^"]) }
  unicode.format_table(rows, [])
}

fn decision(first: Reading, second: Reading, difference: Difference) -> Text {
  place = "Letter {difference.at + 1} decides: {contrast(first, second, difference)}"
  if difference.at == first.letters.size {
    return "{place}, since a word comes before a longer one that starts with its letters.\n"
  }

  match difference.level {
    :letter => "{place}, the first letter difference.\n"
    :accent => "{place}, the first accent difference. The letters are the same.\n"
    :case => "{place}, the first case difference. The letters and accents are the same.\n"
    :same => panic("letters that sort the same decide nothing")
  }
}

// Lists the weaker differences that a reader meets before the one that decides.
fn outranked(first: Reading, second: Reading, decided_at: Size) -> Text {
  var text = ""
  for at in 0..decided_at {
    (a, b) = (first.ranks[at..=at], second.ranks[at..=at])
    Difference { level, .. } = deciding_difference(a, b) else continue
    difference = Difference { level, at }
    pair = if precedes(a, b) {
      contrast(first, second, difference)
    } else {
      contrast(second, first, difference)
    }

    text.add("That outranks the {level.name} difference at letter {at + 1} ({pair}).\n")
  }

  text
}

fn origin(alphabet: Alphabet, letter: Str?) -> Text {
  known = letter else return ""
  name = written(known)
  at = alphabet.find(known)
    else return "  {name} isn't in the alphabet, so it comes after it, in Unicode order\n"
  rule = alphabet.entries[at].placed_by else return "  {name} is from the base alphabet\n"
  "  {name} was placed by line {rule.line}: {rule.text()}\n"
}
