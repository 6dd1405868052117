part of word_order

// Two alphabets split a word alike, unless one finds a letter in it that the other lacks.
pub proof fn splits_alike(one: [Entry], other: [Entry], text: Str) {
  require every letter in letters_of(one, text) {
    has_letter(one, letter) == has_letter(other, letter)
  }

  require every letter in letters_of(other, text) {
    has_letter(one, letter) == has_letter(other, letter)
  }

  claim letters_of(one, text) == letters_of(other, text)
  decreases text.size

  if not text.is_empty() {
    size = first_letter_size(one, text)
    prove letters_of(other, text)[0] == text[..first_letter_size(other, text)]
    splits_alike(one, other, text[size..])
  }
}

pub proof fn orders_alike(one: [Entry], other: [Entry], a: [Str], b: [Str]) {
  require every i in 0..min(a.size, b.size) {
    sorting_distance(one, a[i], b[i]) == sorting_distance(other, a[i], b[i])
  }

  claim goes_before(one, a, b) == goes_before(other, a, b)
}

// Words with no changed letter can't pass each other.
pub proof fn unchanged_words_sort_alike(
  one: [Entry],
  other: [Entry],
  changed: Set<Text>,
  a: Str,
  b: Str,
) {
  require agree_except(one, other, changed)
  require not uses_any(letters_of(one, a), changed), not uses_any(letters_of(other, a), changed)
  require not uses_any(letters_of(one, b), changed), not uses_any(letters_of(other, b), changed)
  claim goes_before(one, letters_of(one, a), letters_of(one, b))
    == goes_before(other, letters_of(other, a), letters_of(other, b))

  splits_alike(one, other, a)
  splits_alike(one, other, b)
  orders_alike(one, other, letters_of(one, a), letters_of(one, b))
}
