// Finds the words that move between two orders. One word's move shifts all those that it passes, so
// the words with a changed letter are said to move, and the others to stay.
import unicode
import ./alphabet { Alphabet }
import ./collator { Collator, Word }
import ./consolidation { changed_letters }
import ./increasing { longest_increasing }

// A word that moves names a word that stays, and that used to be on its other side.
pub type Change = stays | now_after(Str) | now_before(Str)

// `old_place` is the word's place in the old order, counted from 0.
pub data Placed { spelling: Str, old_place: Int, change: Change }

// The words are in the new order, and each one's old place has that same line of the list.
pub spec fn has_places(words: [Placed], old_order: [Word], new_order: [Word]) -> Bool {
  words.size == new_order.size and every place, word in words {
    word.spelling == new_order[place].spelling
      and 0 <= word.old_place < old_order.size
      and old_order[word.old_place].position == new_order[place].position
  }
}

// Returns every word, in the new order.
pub fn compare(old_alphabet: Alphabet, new_alphabet: Alphabet, spellings: [Str]) -> List<Placed> {
  claim result.size == spellings.size
  claim has_places(
    result,
    Collator(old_alphabet).sort(spellings),
    Collator(new_alphabet).sort(spellings),
  )

  // No word that's said to stay has passed another.
  claim every j in 0..result.size {
    every i in 0..j {
      if result[i].change is :stays and result[j].change is :stays {
        result[i].old_place < result[j].old_place
      }
    }
  }

  collators = [Collator(old_alphabet), Collator(new_alphabet)]
  old_places = places_by_position(collators[0].sort(spellings))
  var words = collators[1].sort(spellings).map(word => Placed {
    spelling: word.spelling,
    old_place: old_places[word.position],
    change: :stays,
  })

  changed = changed_letters(old_alphabet, new_alphabet)
  is_affected = words.map(word => has_any_letter(collators, word.spelling, changed))
  mark_moves(edit words, staying(words.map(word => word.old_place), is_affected))
  words
}

// Returns where each line of the list has gone in its sorted order.
fn places_by_position(order: [Word]) -> List<Int> {
  proved require order.all_distinct(word => word.position)
  proved require every word in order { 0 <= word.position < order.size }
  claim result.size == order.size
  claim every position, place in result {
    0 <= place < order.size and order[place].position == position
  }

  proof pigeonhole_in_range(order, word => word.position, 0, order.size)
  var places = List.filled(order.size, 0)
  for place, word in order {
    invariant every i in 0..place { places[order[i].position] == i }

    places[word.position] = place
  }

  places
}

fn has_any_letter(collators: [Collator], spelling: Str, letters: Set<Text>) -> Bool {
  text = unicode.nfc(spelling)
  collators.any(collator => collator.split(text).any(letter => letters.has(letter)))
}

spec fn increase_below(places: [Int], limit: Int) -> Bool {
  every j in 0..places.size {
    places[j] < limit and every i in 0..j { places[i] < places[j] }
  }
}

// Returns the new places of the words that stay. Those are the words with no changed letter, which
// can't pass each other, and as many others as are still in order with them and with each other.
fn staying(old_places: [Int], is_affected: [Bool]) -> List<Int> {
  claim every place in result { 0 <= place < old_places.size }
  claim every j in 0..result.size {
    every i in 0..j {
      result[i] < result[j] and old_places[result[i]] < old_places[result[j]]
    }
  }

  var candidates = List<Int>(), start = 0
  for end in 0..old_places.size + 1 {
    invariant start <= end and increase_below(candidates, start)

    if end < old_places.size and is_affected[end] { continue }
    low = if start == 0 { -1 } else { old_places[start - 1] }
    high = if end == old_places.size { old_places.size } else { old_places[end] }
    for place in start..end {
      if low < old_places[place] < high { candidates.push(place) }
    }

    if end < old_places.size { candidates.push(end) }
    start = end + 1
  }

  longest_increasing(candidates.map(place => old_places[place])).map(at => candidates[at])
}

// A word that doesn't stay has passed one of the two nearest words that do.
fn mark_moves(edit words: List<Placed>, staying_places: [Int]) {
  claim words.size == (old words).size
  claim every at in 0..words.size {
    words[at].old_place == (old words)[at].old_place
      and words[at].spelling == (old words)[at].spelling
      and (words[at].change is not :stays or staying_places.has(at))
  }

  var start = 0
  for end in staying_places + [words.size] {
    for place in start..end {
      words[place].change = if start > 0 and words[start - 1].old_place > words[place].old_place {
        :now_after(words[start - 1].spelling)
      } else {
        :now_before(words[end].spelling)
      }
    }

    start = end + 1
  }
}
