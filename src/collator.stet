// Splits words into an alphabet's letters, and sorts them.
import unicode
import ./alphabet { Alphabet }
import ./ranks { Rank, precedes }

pub type Collator {
  ranks: Map<Text, Rank>,
  sizes: List<Size>,  // the sizes in bytes that letters have, from the shortest to the longest
  letter_count: u32,  // how many ranks the letters use, not counting accents and cases
}

// `position` is the word's place in the list that it came from, counted from 0.
pub data Word { spelling: Str, position: Int, ranks: List<Rank> }

pub fn Collator.new(alphabet: Alphabet) -> Collator {
  var ranks = Map<Text, Rank>(), rank = Rank { letter: 0 }
  for entry in alphabet.entries {
    rank = match entry.level {
      :letter => Rank { letter: rank.letter + 1 }
      :accent => Rank { letter: rank.letter, accent: rank.accent + 1 }
      :case => Rank { ..rank, case: rank.case + 1 }
      :same => rank
    }

    ranks[entry.letter] = rank
  }

  Collator { ranks, sizes: distinct_sizes(ranks.keys()), letter_count: rank.letter }
}

fn distinct_sizes(letters: [Text]) -> List<Size> {
  var sizes = List<Size>()
  for letter in letters { sizes.push_unique(letter.size) }
  sizes.sorted()
}

pub fn Collator.defines(self, letter: Str) -> Bool { @ranks.has(letter) }

// Returns the size of the longest defined letter that the text starts with.
fn Collator.longest_match(self, text: Str) -> Size? {
  for size in reverse @sizes {
    if text.slice(0, size) is some(start) and @defines(start) { return size }
  }

  none
}

// Splits text that's in NFC into letters. A character that starts no defined letter stands alone.
pub fn Collator.split(self, text: Str) -> List<Str> {
  var letters = List<Str>(), rest = text
  while not rest.is_empty() {
    size = @longest_match(rest) else rest.first_chars(1).size
    letters.push(rest[..size])
    rest = rest[size..]
  }

  letters
}

// A character that isn't in the alphabet comes after all of it, in Unicode order.
pub fn Collator.rank(self, letter: Str) -> Rank {
  if @ranks.get(letter) is some(rank) { return rank }
  (c, _) = letter.bytes.decode_char(0) else panic("a letter isn't empty")
  Rank { letter: @letter_count + 1 + u32(Int(c)) }
}

pub fn Collator.word_ranks(self, spelling: Str) -> List<Rank> {
  text = unicode.nfc(spelling)
  @split(text).map(letter => @rank(letter))
}

// Words that tie stay in the order that they had.
pub fn Collator.sort(self, spellings: [Str]) -> List<Word> {
  from spellings

  var words = List<Word>()
  for position, spelling in spellings {
    words.push(Word { spelling, position, ranks: @word_ranks(spelling) })
  }

  words.sort_with((a, b) => precedes(a.ranks, b.ranks))
  words
}

// Returns the characters of these words that aren't in the alphabet, in Unicode order.
pub fn Collator.undefined_in(self, spellings: [Str]) -> List<Text> {
  var undefined = Set<Text>()
  for spelling in spellings {
    text = unicode.nfc(spelling)
    for letter in @split(text) {
      if not @defines(letter) { undefined.add(letter) }
    }
  }

  undefined.keys().sorted()
}
