// Finds the words that move between two orders. One word's move shifts all those that it passes, so
// the words with a changed letter or mark are said to move, and the others to stay.
part proofs/moves

import unicode
import ./alphabet { Alphabet }
import ./changes { Changes }
import ./collator { Word }
import ./increasing { cannot_add, is_increasing, longest_increasing }
import ./proposal { Proposal }
import ./word_order { uses_any, word_pieces }

// A word that moves names a word that stays, and that used to be on its other side, by that word's
// place in the new order.
pub type Change = stays | now_after(Int) | now_before(Int)

// `old_place` is the word's place in the old order, counted from 0.
pub data Placed { spelling: Str, old_place: Int, change: Change }

// The words are in the new order, and each one's old place has that same line of the list.
pub spec fn has_places(words: [Placed], old_order: [Word], new_order: [Word]) -> Bool {
  words.size == new_order.size and every place, word in words {
    word.spelling == new_order[place].spelling
      and 0 <= word.old_place < old_order.size
      and old_order[word.old_place].position == new_order[place].position
  }
}

// If the word at `place` is said to move, it has really passed the word that it names, which stays.
pub spec fn is_truthful(words: [Placed], place: Int) -> Bool {
  word = words.get(place) else return false
  match word.change {
    :stays => true
    :now_after(at) =>
      0 <= at < place and words[at].change is :stays and words[at].old_place > word.old_place
    :now_before(at) => place < at < words.size
      and words[at].change is :stays
      and words[at].old_place < word.old_place
  }
}

// One of the alphabets finds a changed letter or mark in this word.
pub spec fn is_changed(one: Alphabet, other: Alphabet, changed: Set<Text>, spelling: Str) -> Bool {
  uses_any(word_pieces(one.entries, spelling), changed)
    or uses_any(word_pieces(other.entries, spelling), changed)
}

// `words` has every word, in the new order.
pub data Comparison { changes: Changes, words: List<Placed> }

pub fn compare(was: Proposal, now: Proposal, spellings: [Str]) -> Comparison {
  from spellings
  claim identical(result.changes, Changes(was.alphabet, now.alphabet))
  claim result.words.size == spellings.size
  claim has_places(result.words, was.collator.sort(spellings), now.collator.sort(spellings))

  // No word that's said to stay has passed another.
  claim every j in 0..result.words.size {
    every i in 0..j {
      if result.words[i].change is :stays and result.words[j].change is :stays {
        result.words[i].old_place < result.words[j].old_place
      }
    }
  }

  // No move is made up, and only a word with a changed letter or mark moves.
  claim every place in 0..result.words.size { is_truthful(result.words, place) }
  claim every word in result.words {
    word.change is :stays
      or is_changed(was.alphabet, now.alphabet, result.changes.pieces, word.spelling)
  }

  old_places = places_by_position(was.collator.sort(spellings))
  var words = now.collator.sort(spellings).map(word => Placed {
    spelling: word.spelling,
    old_place: old_places[word.position],
    change: :stays,
  })

  changes = Changes(was.alphabet, now.alphabet)
  is_affected = words.map(word => has_changed_piece(was, now, word.spelling, changes.pieces))
  spec old_order = was.collator.sort(spellings)
  spec new_order = now.collator.sort(spellings)
  proof unaffected_words_keep_order(
    was.alphabet, now.alphabet, changes.pieces, old_order, new_order, words, is_affected,
  )
  mark_moves(edit words, staying(words.map(word => word.old_place), is_affected))
  Comparison { changes, words }
}

// Returns where each line of the list has gone in its sorted order.
fn places_by_position(order: [Word]) -> List<Int> {
  proved require order.all_distinct(word => word.position)
  proved require every word in order { 0 <= word.position < order.size }
  claim result.size == order.size
  claim every position, place in result {
    0 <= place < order.size and order[place].position == position
  }

  proof pigeonhole_in_range(order, word => word.position, 0, order.size)
  var places = List.filled(order.size, 0)
  for place, word in order { places[word.position] = place }

  places
}

fn has_changed_piece(was: Proposal, now: Proposal, spelling: Str, changed: Set<Text>) -> Bool {
  claim result == is_changed(was.alphabet, now.alphabet, changed, spelling)

  text = unicode.nfc(spelling)
  was.collator.split(text).any(piece => changed.has(piece))
    or now.collator.split(text).any(piece => changed.has(piece))
}

spec fn increase_below(places: [Int], limit: Int) -> Bool {
  every j in 0..places.size {
    places[j] < limit and every i in 0..j { places[i] < places[j] }
  }
}

// Returns the new places of the words that stay. Those are the words with no changed piece, which
// can't pass each other, and as many others as are still in order with them and with each other.
fn staying(old_places: [Int], is_affected: [Bool]) -> List<Int> {
  proved require unaffected_are_in_order(old_places, is_affected)
  proved require every place in old_places { 0 <= place < old_places.size }
  claim is_increasing(old_places, result)
  claim every place in 0..old_places.size { is_affected[place] or result.has(place) }
  claim every place in 0..old_places.size { cannot_add(old_places, result, place) }

  var candidates = List<Int>(), start = 0
  for end in 0..old_places.size + 1 {
    invariant start <= end and increase_below(candidates, start)
    invariant start == 0 or start > old_places.size or not is_affected[start - 1]
    invariant every place in start..end { is_affected[place] }
    invariant lists_fitting(old_places, is_affected, candidates, start)

    if end < old_places.size and is_affected[end] { continue }
    low = if start == 0 { -1 } else { old_places[start - 1] }
    high = if end == old_places.size { old_places.size } else { old_places[end] }
    for place in start..end {
      // The unaffected words are in order, so it's enough to look at the nearest two.
      prove fits(old_places, is_affected, place) == (low < old_places[place] < high)
      if low < old_places[place] < high { candidates.push(place) }
    }

    if end < old_places.size { candidates.push(end) }
    start = end + 1
  }

  chosen = longest_increasing(candidates.map(place => old_places[place]))
  proof no_other_word_can_stay(old_places, is_affected, candidates, chosen)
  chosen.map(at => candidates[at])
}

// A word that doesn't stay has passed one of the two nearest words that do.
fn mark_moves(edit words: List<Placed>, staying_places: [Int]) {
  proved require every word in words { word.change is :stays }
  proved require words.all_distinct(word => word.old_place)
  proved require is_increasing(words.map(word => word.old_place), staying_places)
  proved require every place in 0..words.size {
    cannot_add(words.map(word => word.old_place), staying_places, place)
  }

  claim is_marked(old words, words, staying_places, words.size)

  var start = 0
  for run, end in staying_places + [words.size] {
    invariant start == if run == 0 { 0 } else { (staying_places.get(run - 1) else words.size) + 1 }
    invariant is_marked(old words, words, staying_places, start)

    for place in start..end {
      words[place].change = if start > 0 and words[start - 1].old_place > words[place].old_place {
        :now_after(start - 1)
      } else {
        :now_before(end)
      }
    }

    start = end + 1
  }
}
