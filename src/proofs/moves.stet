part of moves

spec fn unaffected_are_in_order(old_places: [Int], is_affected: [Bool]) -> Bool {
  is_affected.size == old_places.size and every j in 0..old_places.size {
    every i in 0..j {
      is_affected[i] or is_affected[j] or old_places[i] < old_places[j]
    }
  }
}

proof fn unaffected_words_keep_order(
  was: Alphabet,
  now: Alphabet,
  changed: Set<Text>,
  old_order: [Word],
  new_order: [Word],
  words: [Placed],
  is_affected: [Bool],
) {
  require word_order.agree_except(was.entries, now.entries, changed)
  require word_order.skip_alike_except(was.marks, now.marks, changed)
  require collator.is_alphabetical(was.entries, was.marks, old_order)
  require collator.is_alphabetical(now.entries, now.marks, new_order)
  require has_places(words, old_order, new_order), new_order.all_distinct(word => word.position)
  require every word in words { old_order[word.old_place].spelling == word.spelling }
  require is_affected.size == words.size
  require every at, word in words {
    is_affected[at] == is_changed(was, now, changed, word.spelling)
  }

  claim unaffected_are_in_order(words.map(word => word.old_place), is_affected)

  prove every j in 0..words.size {
    every i in 0..j {
      if not is_affected[i] and not is_affected[j] { words[i].old_place < words[j].old_place }
    }
  } by {
    (a, b) = (unicode.nfc(words[i].spelling), unicode.nfc(words[j].spelling))
    word_order.unchanged_words_sort_alike(was, now, changed, a, b)
    word_order.unchanged_words_sort_alike(was, now, changed, b, a)
  }
}

// The word at `place` hasn't passed any that's unaffected.
spec fn fits(old_places: [Int], is_affected: [Bool], place: Int) -> Bool {
  0 <= place < old_places.size
    and is_affected.size == old_places.size
    and every other in 0..old_places.size {
      is_affected[other]
        or other == place
        or (other < place and old_places[other] < old_places[place])
        or (other > place and old_places[other] > old_places[place])
    }
}

// The candidates are the words that fit, of the first `count`.
spec fn lists_fitting(
  old_places: [Int],
  is_affected: [Bool],
  candidates: [Int],
  count: Int,
) -> Bool {
  (every place in candidates { fits(old_places, is_affected, place) }) and every place in 0..count {
    if fits(old_places, is_affected, place) { candidates.has(place) }
  }
}

proof fn no_other_word_can_stay(
  old_places: [Int],
  is_affected: [Bool],
  candidates: [Int],
  chosen: [Int],
) {
  require unaffected_are_in_order(old_places, is_affected)
  require increase_below(candidates, old_places.size + 1)
  require lists_fitting(old_places, is_affected, candidates, old_places.size + 1)
  require is_increasing(candidates.map(place => old_places[place]), chosen)
  require every at in 0..candidates.size {
    cannot_add(candidates.map(place => old_places[place]), chosen, at)
  }

  claim every place in 0..old_places.size {
    is_affected[place] or chosen.map(at => candidates[at]).has(place)
  }

  claim every place in 0..old_places.size {
    cannot_add(old_places, chosen.map(at => candidates[at]), place)
  }
}

// This is `is_truthful` for words that haven't all been marked yet.
spec fn has_passed(words: [Placed], staying_places: [Int], place: Int, change: Change) -> Bool {
  word = words.get(place) else return false
  match change {
    :stays => true
    :now_after(at) =>
      0 <= at < place and staying_places.has(at) and words[at].old_place > word.old_place
    :now_before(at) =>
      place < at < words.size and staying_places.has(at) and words[at].old_place < word.old_place
  }
}

// Of the first `count` words, those that don't stay are marked, and truthfully.
spec fn is_marked(was: [Placed], now: [Placed], staying_places: [Int], count: Int) -> Bool {
  now.size == was.size and every at in 0..now.size {
    now[at].old_place == was[at].old_place
      and now[at].spelling == was[at].spelling
      and (now[at].change is :stays) == (at >= count or staying_places.has(at))
      and has_passed(was, staying_places, at, now[at].change)
  }
}
