part of collator

proof fn words_can_be_sorted(words: [Word]) {
  claim is_strict_weak_order(words, (a, b) => a.key.precedes(b.key))

  prove every a in words {
    every b in words {
      every c in words {
        not (a.key.comes_before(b.key) and b.key.comes_before(a.key))
          and (not a.key.comes_before(c.key)
            or a.key.comes_before(b.key)
            or b.key.comes_before(c.key))
      }
    }
  } by {
    order_is_consistent(a.key, b.key, c.key)
  }
}

// A distance as ranks show it, where = makes no difference.
spec fn ranked(distance: Int) -> Int {
  if distance == strength(:same) { 0 } else { distance }
}

// Each rank differs from the one before it as its entry's sign says.
spec fn follow_signs(given: [Rank], entries: [Entry]) -> Bool {
  given.size <= entries.size and every i in 1..given.size {
    given[i - 1].distance_to(given[i]) == ranked(strength(entries[i].level))
  }
}

proof fn ranks_follow_gap(given: [Rank], entries: [Entry], from: Int, to: Int) {
  require follow_signs(given, entries), 0 <= from <= to < given.size
  claim given[from].distance_to(given[to]) == ranked(gap(entries, from, to))
  decreases to

  if from < to { ranks_follow_gap(given, entries, from, to - 1) }
}

proof fn ranks_follow_distance(given: [Rank], entries: [Entry], a: Str, b: Str) {
  require follow_signs(given, entries), given.size == entries.size
  require has_letter(entries, a), has_letter(entries, b)
  claim given[position(entries, a)].distance_to(given[position(entries, b)])
    == sorting_distance(entries, a, b)

  (i, j) = (position(entries, a), position(entries, b))
  ranks_follow_gap(given, entries, min(i, j), max(i, j))
}

proof fn all_ranks_follow_distance(by_letter: Map<Text, Rank>, given: [Rank], entries: [Entry]) {
  require follow_signs(given, entries), given.size == entries.size
  require every i in 0..given.size { by_letter.get(entries[i].letter) == given[i] }
  require every letter, _ in by_letter { has_letter(entries, letter) }
  claim every a, from in by_letter {
    every b, to in by_letter { from.distance_to(to) == sorting_distance(entries, a, b) }
  } by {
    ranks_follow_distance(given, entries, a, b)
  }
}

// The words' ranks differ at each place just as their letters do.
spec fn differ_alike(
  entries: [Entry],
  a: [Str],
  b: [Str],
  a_ranks: [Rank],
  b_ranks: [Rank],
) -> Bool {
  a.size == a_ranks.size and b.size == b_ranks.size and every i in 0..min(a.size, b.size) {
    a_ranks[i].distance_to(b_ranks[i]) == sorting_distance(entries, a[i], b[i])
  }
}

proof fn alike_words_order_alike(
  entries: [Entry],
  a: [Str],
  b: [Str],
  a_ranks: [Rank],
  b_ranks: [Rank],
) {
  require differ_alike(entries, a, b, a_ranks, b_ranks)
  claim comes_before(a_ranks, b_ranks) == word_order.goes_before(entries, a, b)
  claim ranks.tie(a_ranks, b_ranks) == word_order.match_fully(entries, a, b, :case)
}

proof fn ranks_order_letters(
  collator: Collator,
  a: [Str],
  b: [Str],
  a_ranks: [Rank],
  b_ranks: [Rank],
) {
  require collator.has_ranks(a, a_ranks), collator.has_ranks(b, b_ranks)
  claim differ_alike(collator.entries, a, b, a_ranks, b_ranks)
  claim comes_before(a_ranks, b_ranks) == word_order.goes_before(collator.entries, a, b)
  claim ranks.tie(a_ranks, b_ranks) == word_order.match_fully(collator.entries, a, b, :case)

  alike_words_order_alike(collator.entries, a, b, a_ranks, b_ranks)
}

proof fn ranks_order_marks(
  marks: Marks,
  a: [Str],
  b: [Str],
  a_ranks: [MarkRank],
  b_ranks: [MarkRank],
) {
  require has_mark_ranks(marks, a, a_ranks), has_mark_ranks(marks, b, b_ranks)
  require without_marks(marks, a).size == without_marks(marks, b).size
  claim every at: Int {
    ranks.marks_are_lower_at(a_ranks, b_ranks, at) == word_order.marks_lead_at(marks, a, b, at)
  }

  claim ranks.marks_are_lower(a_ranks, b_ranks) == word_order.marks_lead(marks, a, b)

  // With no marks, the words have as many pieces as letters, so neither ends first.
  if marks.is_empty() {
    filter_all(a, piece => not marks.has(piece))
    filter_all(b, piece => not marks.has(piece))
  }
}

pub proof fn keys_order_words(
  collator: Collator,
  a: [Str],
  b: [Str],
  a_key: SortKey,
  b_key: SortKey,
) {
  require collator.has_key(a, a_key), collator.has_key(b, b_key)
  claim a_key.comes_before(b_key)
    == word_order.pieces_go_before(collator.entries, collator.marks, a, b)
  claim every decision: ranks.Decision {
    if a_key.is_first_by(b_key, decision) {
      word_order.puts_first(collator.entries, collator.marks, a, b, decision)
    }
  }

  marks = collator.marks
  ranks_order_letters(
    collator,
    without_marks(marks, a),
    without_marks(marks, b),
    a_key.letters,
    b_key.letters,
  )
  if ranks.tie(a_key.letters, b_key.letters) {
    ranks_order_marks(marks, a, b, a_key.marks, b_key.marks)
  }
}

proof fn ranked_words_are_alphabetical(collator: Collator, words: [Word]) {
  require is_in_order(words), every word in words { unicode.nfc(word.spelling) returns _ }
  require every word in words {
    collator.has_key(word_pieces(collator.entries, word.spelling), word.key)
  }

  claim is_alphabetical(collator.entries, collator.marks, words)

  prove every a in words {
    every b in words {
      a.key.comes_before(b.key)
        == sorts_before(collator.entries, collator.marks, a.spelling, b.spelling)
    }
  } by {
    keys_order_words(
      collator,
      word_pieces(collator.entries, a.spelling),
      word_pieces(collator.entries, b.spelling),
      a.key,
      b.key,
    )
  }
}
