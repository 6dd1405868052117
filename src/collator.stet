// Splits words into pieces, and sorts them. A piece is a letter, a mark or an undefined character.
part proofs/collator

import unicode
import ./alphabet { Alphabet, Entry, Marks }
import ./distances { gap, has_letter, position, strength }
import ./ranks { MarkRank, Rank, SortKey, comes_before, order_is_consistent }
import ./word_order {
  code_point, first_piece_size, mark_order, pieces_of, sorting_distance, sorts_before,
  starts_with_letter, without_marks, word_letters, word_pieces,
}

pub type Collator {
  pub readonly entries: ProofOnly<List<Entry>>,  // the alphabet that it was made from
  pub readonly marks: Marks,
  ranks: Map<Text, Rank>,
  sizes: List<Size>,  // the sizes in bytes that letters have, from the shortest to the longest
  letter_count: u32,  // how many ranks the letters use, not counting accents and cases
}
  claim every letter, _ in @ranks { @sizes.has(letter.size) }
  claim @sizes.is_sorted()
  claim every letter: Text { @ranks.has(letter) == has_letter(@entries, letter) }
  // Two letters' ranks differ just as the letters do in the alphabet.
  claim every a, from in @ranks {
    every b, to in @ranks { from.distance_to(to) == sorting_distance(@entries, a, b) }
  }
  claim every _, rank in @ranks { rank.letter <= @letter_count }

// `position` is the word's place in the list that it came from, counted from 0.
pub data Word { spelling: Str, position: Int, key: SortKey }

pub fn Collator.new(alphabet: Alphabet) -> Collator {
  claim result.entries == alphabet.entries and identical(result.marks, alphabet.marks)

  var ranks = Map<Text, Rank>(), rank = Rank { letter: 0 }
  spec var given = List<Rank>()
  for at, entry in alphabet.entries {
    // `given` has the ranks so far, and each differs from the one before as its sign says.
    invariant follow_signs(given, alphabet.entries)
    invariant given.size == at and (at == 0 or given[at - 1] == rank)

    rank = match entry.level {
      :letter => Rank { letter: rank.letter + 1 }
      :accent => Rank { letter: rank.letter, accent: rank.accent + 1 }
      :case => Rank { ..rank, case: rank.case + 1 }
      :same => rank
    }

    ranks[entry.letter] = rank
    spec given += [rank]
  }

  proof all_ranks_follow_distance(ranks, given, alphabet.entries)
  Collator {
    entries: proof_only(alphabet.entries),
    marks: alphabet.marks,
    ranks,
    sizes: distinct_sizes(ranks.keys()),
    letter_count: rank.letter,
  }
}

fn distinct_sizes(letters: [Text]) -> List<Size> {
  claim result.is_sorted() and every letter in letters { result.has(letter.size) }

  var sizes = List<Size>()
  for letter in letters { sizes.push_unique(letter.size) }
  sizes.sorted()
}

pub fn Collator.defines(self, letter: Str) -> Bool { @ranks.has(letter) }

// The text's first `size` bytes are a defined letter.
spec fn Collator.matches(self, text: Str, size: Int) -> Bool {
  text.slice(0, size) is some(start) and @ranks.has(start)
}

// Returns the size of the longest defined letter that the text starts with.
fn Collator.longest_match(self, text: Str) -> Size? {
  claim if result is some(size) { @matches(text, size) }
  claim every size in 0..=text.size {
    if @matches(text, size) { result is some(found) and size <= found }
  }

  for size in reverse @sizes {
    if text.slice(0, size) is some(start) and @defines(start) { return size }
  }

  none
}

spec fn start_of(pieces: [Str], index: Int) -> Int { pieces[..index].sum(piece => piece.size) }

spec fn Collator.is_piece(self, piece: Str) -> Bool {
  @ranks.has(piece) or piece.bytes.char_count() == 1
}

// The text has this piece at `start`, and no longer letter that's defined. Nor has it a shorter
// one, unless this piece is a defined letter too. If it isn't, it's a single character.
spec fn Collator.is_first_piece(self, text: Str, start: Int, piece: Str) -> Bool {
  rest = text.slice(start, text.size) else return false
  rest.starts_with(piece) and @is_piece(piece) and every size in 0..=rest.size {
    if @matches(rest, size) { size <= piece.size and @matches(rest, piece.size) }
  }
}

// Splits text that's in NFC into pieces, marks included. A character that starts no defined letter
// stands alone, whether it's a mark or is undefined.
pub fn Collator.split(self, text: Str) -> List<Str> {
  claim result == pieces_of(@entries, text)
  claim start_of(result, result.size) == text.size
  claim every piece in result { @is_piece(piece) }
  claim every i in 0..result.size { @is_first_piece(text, start_of(result, i), result[i]) }

  var pieces = List<Str>(), rest = text
  pieces.reserve(text.size)
  while not rest.is_empty() {
    invariant pieces + pieces_of(@entries, rest) == pieces_of(@entries, text)
    invariant start_of(pieces, pieces.size) + rest.size == text.size
    invariant rest.bytes == text.bytes[text.size - rest.size..]
    invariant every i in 0..pieces.size { @is_first_piece(text, start_of(pieces, i), pieces[i]) }

    size = @longest_match(rest) else rest.first_chars(1).size
    prove every n in 0..=rest.size { @matches(rest, n) == starts_with_letter(@entries, rest, n) }
    prove size == first_piece_size(@entries, rest)
    pieces.push(rest[..size])
    rest = rest[size..]
  }

  pieces
}

spec fn Collator.has_rank(self, letter: Str, rank: Rank) -> Bool {
  if @ranks.get(letter) is some(defined) { return rank == defined }
  rank.letter == @letter_count + 1 + code_point(letter) and rank.accent == 0 and rank.case == 0
}

spec fn Collator.has_ranks(self, letters: [Str], ranks: [Rank]) -> Bool {
  ranks.size == letters.size and every i in 0..ranks.size { @has_rank(letters[i], ranks[i]) }
}

// A character that isn't in the alphabet comes after all of it, in Unicode order.
pub fn Collator.rank(self, letter: Str) -> Rank {
  claim @has_rank(letter, result)

  if @ranks.get(letter) is some(rank) { return rank }
  Rank { letter: @letter_count + 1 + first_code(letter) }
}

fn first_code(letter: Str) -> u32 {
  claim result == code_point(letter)

  (c, _) = letter.bytes.decode_char(0) else panic("a letter isn't empty")
  u32(Int(c))
}

fn Collator.mark_rank(self, piece: Str) -> MarkRank {
  claim result == mark_order(@marks, piece)

  if @marks.has(piece) { 1 + first_code(piece) } else { 0 }
}

spec fn has_mark_ranks(marks: Marks, pieces: [Str], ranks: [MarkRank]) -> Bool {
  if marks.is_empty() { return ranks.is_empty() }
  ranks.size == pieces.size
    and every i in 0..ranks.size { ranks[i] == mark_order(marks, pieces[i]) }
}

pub spec fn Collator.has_key(self, pieces: [Str], key: SortKey) -> Bool {
  opaque

  @has_ranks(without_marks(@marks, pieces), key.letters)
    and has_mark_ranks(@marks, pieces, key.marks)
}

pub fn Collator.sort_key(self, spelling: Str) -> SortKey {
  claim @has_key(word_pieces(@entries, spelling), result)

  text = unicode.nfc(spelling)
  @key_of_pieces(@split(text))
}

pub fn Collator.key_of_pieces(self, pieces: [Str]) -> SortKey {
  claim @has_key(pieces, result)

  if @marks.is_empty() {
    return SortKey { letters: pieces.map(letter => @rank(letter)), marks: [] }
  }

  SortKey {
    letters: pieces.filter(piece => not @marks.has(piece)).map(letter => @rank(letter)),
    marks: pieces.map(piece => @mark_rank(piece)),
  }
}

// No word follows one that it comes before, and words that tie are in the order that they had.
pub spec fn is_in_order(words: [Word]) -> Bool {
  every j in 0..words.size {
    every i in 0..j {
      not words[j].key.comes_before(words[i].key)
        and (words[i].key.comes_before(words[j].key) or words[i].position < words[j].position)
    }
  }
}

// The same, judged by the alphabet and the spellings alone.
pub spec fn is_alphabetical(entries: [Entry], marks: Marks, words: [Word]) -> Bool {
  every j in 0..words.size {
    every i in 0..j {
      not sorts_before(entries, marks, words[j].spelling, words[i].spelling)
        and (sorts_before(entries, marks, words[i].spelling, words[j].spelling)
          or words[i].position < words[j].position)
    }
  }
}

pub fn Collator.sort(self, spellings: [Str]) -> List<Word> {
  from spellings
  claim is_permutation(result.map(word => word.spelling), spellings)
  claim result.size == spellings.size and result.all_distinct(word => word.position)
  claim every word in result { 0 <= word.position < spellings.size }
  claim every word in result { word.spelling == spellings[word.position] }
  claim every word in result { word.key == @sort_key(word.spelling) }
  claim is_in_order(result)
  claim is_alphabetical(@entries, @marks, result)

  // A reader who ignores the marks never finds a word out of order.
  claim every j in 0..result.size {
    every i in 0..j {
      not word_order.goes_before(
        @entries,
        word_letters(@entries, @marks, result[j].spelling),
        word_letters(@entries, @marks, result[i].spelling),
      )
    }
  }

  var words = List<Word>()
  for position, spelling in spellings {
    words.push(Word { spelling, position, key: @sort_key(spelling) })
  }

  sort_words(edit words)
  proof ranked_words_are_alphabetical(self, words)
  words
}

fn sort_words(edit words: List<Word>) {
  proved require every j in 0..words.size { words[j].position == j }
  claim is_permutation(words, old words)
  claim is_in_order(words)

  proof words_can_be_sorted(words)
  words.sort_with((a, b) => a.key.precedes(b.key))
  prove words.sorted((a, b) => a.key.precedes(b.key))
  prove every j in 0..words.size {
    every i in 0..j {
      words[i].key.comes_before(words[j].key) or words[i].position < words[j].position
    }
  } by {
    tied_items_kept_order(words, old words, i, j, (a, b) => a.key.precedes(b.key))
  }
}

// Returns the characters of these words that are neither letters nor marks, in Unicode order.
pub fn Collator.undefined_in(self, spellings: [Str]) -> List<Text> {
  var undefined = Set<Text>()
  for spelling in spellings {
    text = unicode.nfc(spelling)
    for piece in @split(text) {
      if not @defines(piece) and not @marks.has(piece) { undefined.add(piece) }
    }
  }

  undefined.keys().sorted()
}
