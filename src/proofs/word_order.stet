part of word_order

// Two alphabets split a word alike, unless one finds a letter in it that the other lacks.
proof fn splits_alike(one: [Entry], other: [Entry], text: Str) {
  require every piece in pieces_of(one, text) { has_letter(one, piece) == has_letter(other, piece) }

  require every piece in pieces_of(other, text) {
    has_letter(one, piece) == has_letter(other, piece)
  }

  claim pieces_of(one, text) == pieces_of(other, text)
  decreases text.size

  if not text.is_empty() {
    size = first_piece_size(one, text)
    prove pieces_of(other, text)[0] == text[..first_piece_size(other, text)]
    splits_alike(one, other, text[size..])
  }
}

proof fn orders_alike(one: [Entry], other: [Entry], a: [Str], b: [Str]) {
  require every i in 0..min(a.size, b.size) {
    sorting_distance(one, a[i], b[i]) == sorting_distance(other, a[i], b[i])
  }

  claim goes_before(one, a, b) == goes_before(other, a, b)
  claim match_fully(one, a, b, :case) == match_fully(other, a, b, :case)
}

proof fn marks_lead_alike(one: Marks, other: Marks, a: [Str], b: [Str]) {
  require every piece in a { one.has(piece) == other.has(piece) }
  require every piece in b { one.has(piece) == other.has(piece) }
  claim marks_lead(one, a, b) == marks_lead(other, a, b)
}

spec fn is_unchanged(one: Alphabet, other: Alphabet, changed: Set<Text>, text: Str) -> Bool {
  not uses_any(pieces_of(one.entries, text), changed)
    and not uses_any(pieces_of(other.entries, text), changed)
}

proof fn unchanged_pieces_sort_alike(
  one: Alphabet,
  other: Alphabet,
  changed: Set<Text>,
  a: [Str],
  b: [Str],
) {
  require agree_except(one.entries, other.entries, changed)
  require skip_alike_except(one.marks, other.marks, changed)
  require not uses_any(a, changed), not uses_any(b, changed)
  claim pieces_go_before(one.entries, one.marks, a, b)
    == pieces_go_before(other.entries, other.marks, a, b)

  filter_same(a, piece => not one.marks.has(piece), piece => not other.marks.has(piece))
  filter_same(b, piece => not one.marks.has(piece), piece => not other.marks.has(piece))
  orders_alike(one.entries, other.entries, without_marks(one.marks, a), without_marks(one.marks, b))
  marks_lead_alike(one.marks, other.marks, a, b)
}

// Words with no changed letter or mark can't pass each other.
pub proof fn unchanged_words_sort_alike(
  one: Alphabet,
  other: Alphabet,
  changed: Set<Text>,
  a: Str,
  b: Str,
) {
  require agree_except(one.entries, other.entries, changed)
  require skip_alike_except(one.marks, other.marks, changed)
  require is_unchanged(one, other, changed, a), is_unchanged(one, other, changed, b)
  claim pieces_go_before(
    one.entries,
    one.marks,
    pieces_of(one.entries, a),
    pieces_of(one.entries, b),
  )
    == pieces_go_before(
      other.entries,
      other.marks,
      pieces_of(other.entries, a),
      pieces_of(other.entries, b),
    )

  splits_alike(one.entries, other.entries, a)
  splits_alike(one.entries, other.entries, b)
  unchanged_pieces_sort_alike(
    one,
    other,
    changed,
    pieces_of(one.entries, a),
    pieces_of(one.entries, b),
  )
}
