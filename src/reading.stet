// Reads a word for a report, and writes the difference between two. `why` and `compare` share this.
import unicode
import ./collator { Collator }
import ./notation { written }
import ./ranks { Decision, Difference, SortKey }
import ./word_order { word_letters, word_pieces }

// A word as the collator reads it. Its pieces are its letters and its marks.
pub type Reading {
  pub readonly spelling: Text,
  pub readonly pieces: List<Text>,
  pub readonly letters: List<Text>,
  pub readonly key: SortKey,
}

spec fn are_same(texts: [Text], others: [Str]) -> Bool {
  texts.size == others.size and every i in 0..texts.size { texts[i] == others[i] }
}

pub spec fn is_reading(collator: Collator, word: Reading) -> Bool {
  collator.has_key(word_pieces(collator.entries, word.spelling), word.key)
    and are_same(word.pieces, word_pieces(collator.entries, word.spelling))
    and are_same(word.letters, word_letters(collator.entries, collator.marks, word.spelling))
}

pub fn Reading.new(collator: Collator, spelling: Str) -> Reading {
  claim result.spelling == spelling and is_reading(collator, result)

  text = unicode.nfc(spelling)
  pieces = collator.split(text)
  Reading {
    spelling,
    pieces: pieces.map(piece => copy piece),
    letters: pieces.filter(piece => not collator.marks.has(piece)).map(letter => copy letter),
    key: collator.key_of_pieces(pieces),
  }
}

fn written_at(pieces: [Text], at: Size) -> Text {
  if pieces.get(at) is some(piece) { written(piece) } else { "(end)" }
}

// Writes a difference in the notation of rules, as in `c < č`. Only reports have a sign for marks.
pub fn contrast(first: Reading, second: Reading, decision: Decision) -> Text {
  match decision {
    :by_letters(Difference { level, at }) =>
      "{written_at(first.letters, at)} {level.sign} {written_at(second.letters, at)}"
    :by_marks(at) => "{written_at(first.pieces, at)} <<<< {written_at(second.pieces, at)}"
  }
}

// Says in a few signs why `first` comes before `second`. This looks no further than the end of
// the shorter one.
pub fn short_reason(first: Reading, second: Reading) -> Text {
  decision = first.key.decision(second.key) else return "a tie"
  contrast(first, second, decision)
}
