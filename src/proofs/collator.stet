part of collator

proof fn words_can_be_sorted(words: [Word]) {
  claim is_strict_weak_order(words, (a, b) => comes_before(a.ranks, b.ranks))

  prove every a in words {
    every b in words {
      every c in words {
        not (comes_before(a.ranks, b.ranks) and comes_before(b.ranks, a.ranks))
          and (not comes_before(a.ranks, c.ranks)
            or comes_before(a.ranks, b.ranks)
            or comes_before(b.ranks, c.ranks))
      }
    }
  } by {
    order_is_consistent(a.ranks, b.ranks, c.ranks)
  }
}

// A distance as ranks show it, where = makes no difference.
spec fn ranked(distance: Int) -> Int {
  if distance == strength(:same) { 0 } else { distance }
}

// Each rank differs from the one before it as its entry's sign says.
spec fn follow_signs(given: [Rank], entries: [Entry]) -> Bool {
  given.size <= entries.size and every i in 1..given.size {
    given[i - 1].distance_to(given[i]) == ranked(strength(entries[i].level))
  }
}

proof fn ranks_follow_gap(given: [Rank], entries: [Entry], from: Int, to: Int) {
  require follow_signs(given, entries), 0 <= from <= to < given.size
  claim given[from].distance_to(given[to]) == ranked(gap(entries, from, to))
  decreases to

  if from < to { ranks_follow_gap(given, entries, from, to - 1) }
}

proof fn ranks_follow_distance(given: [Rank], entries: [Entry], a: Str, b: Str) {
  require follow_signs(given, entries), given.size == entries.size
  require has_letter(entries, a), has_letter(entries, b)
  claim given[position(entries, a)].distance_to(given[position(entries, b)])
    == sorting_distance(entries, a, b)

  (i, j) = (position(entries, a), position(entries, b))
  ranks_follow_gap(given, entries, min(i, j), max(i, j))
}

proof fn all_ranks_follow_distance(by_letter: Map<Text, Rank>, given: [Rank], entries: [Entry]) {
  require follow_signs(given, entries), given.size == entries.size
  require every i in 0..given.size { by_letter.get(entries[i].letter) == given[i] }
  require every letter, _ in by_letter { has_letter(entries, letter) }
  claim every a, from in by_letter {
    every b, to in by_letter { from.distance_to(to) == sorting_distance(entries, a, b) }
  } by {
    ranks_follow_distance(given, entries, a, b)
  }
}

// The words' ranks differ at each place just as their letters do.
spec fn differ_alike(
  entries: [Entry],
  a: [Str],
  b: [Str],
  a_ranks: [Rank],
  b_ranks: [Rank],
) -> Bool {
  a.size == a_ranks.size and b.size == b_ranks.size and every i in 0..min(a.size, b.size) {
    a_ranks[i].distance_to(b_ranks[i]) == sorting_distance(entries, a[i], b[i])
  }
}

proof fn alike_words_order_alike(
  entries: [Entry],
  a: [Str],
  b: [Str],
  a_ranks: [Rank],
  b_ranks: [Rank],
) {
  require differ_alike(entries, a, b, a_ranks, b_ranks)
  claim comes_before(a_ranks, b_ranks) == word_order.goes_before(entries, a, b)
}

pub proof fn ranks_order_letters(
  collator: Collator,
  a: [Str],
  b: [Str],
  a_ranks: [Rank],
  b_ranks: [Rank],
) {
  require collator.has_ranks(a, a_ranks), collator.has_ranks(b, b_ranks)
  claim differ_alike(collator.entries, a, b, a_ranks, b_ranks)
  claim comes_before(a_ranks, b_ranks) == word_order.goes_before(collator.entries, a, b)

  alike_words_order_alike(collator.entries, a, b, a_ranks, b_ranks)
}

proof fn ranked_words_are_alphabetical(collator: Collator, words: [Word]) {
  require is_in_order(words)
  require every word in words {
    collator.has_ranks(word_letters(collator.entries, word.spelling), word.ranks)
  }

  claim is_alphabetical(collator.entries, words)

  entries = collator.entries
  prove every a in words {
    every b in words {
      comes_before(a.ranks, b.ranks) == sorts_before(entries, a.spelling, b.spelling)
    }
  } by {
    ranks_order_letters(
      collator,
      word_letters(entries, a.spelling),
      word_letters(entries, b.spelling),
      a.ranks,
      b.ranks,
    )
  }
}
