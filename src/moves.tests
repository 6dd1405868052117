import ./helpers { latin_with, small_with }
import ./model { Model, Spelling, Step, spell }

fn moves(old_rules: Str, new_rules: Str, words: Str) -> List<Text> {
  (was, now) = (Proposal(latin_with(old_rules)), Proposal(latin_with(new_rules)))
  spellings = words.split(' ').list()
  placed = compare(was, now, spellings).words
  placed.filter_map(word => match word.change {
    :stays => none
    :now_after(at) => some("{word.spelling} after {placed[at].spelling}")
    :now_before(at) => some("{word.spelling} before {placed[at].spelling}")
  })
}

test "the words with the changed letter move, even when they're the most" {
  expect moves("", "&n < nj", "nja nje nji nu") == ["nja after nu", "nje after nu", "nji after nu"]
  expect moves("&n < nj", "", "nja nje nu") == ["nja before nu", "nje before nu"]
}

test "a word with a changed letter stays if it passes nothing" {
  expect moves("&a < á", "&a << á", "ab áz b bá").is_empty()
  expect moves("&c < č", "&z < č", "").is_empty()
}

test "the words with a changed mark move, though neither alphabet has it as a letter" {
  expect moves("", "[skip ʹ]", "aʹa aʹb ac") == ["aʹa before ac", "aʹb before ac"]
  expect moves("[skip ʹ]", "", "aʹa aʹb ac") == ["aʹa after ac", "aʹb after ac"]
}

test "words that come to tie take the list's order" {
  expect moves("", "&v = w", "wa va") == ["wa before va"]
}

test "no move is missed or made up" (
  shared_steps: List<Step>,
  old_steps: List<Step>,
  new_steps: List<Step>,
  spellings: List<Spelling>,
) {
  (earlier, later) = (Model(shared_steps + old_steps), Model(shared_steps + new_steps))
  words = spell(spellings)
  (was, now) = (Proposal(small_with(earlier.rules)), Proposal(small_with(later.rules)))
  borrowed = words.map(word => word[..])
  placed = compare(was, now, borrowed).words
  (old_order, new_order) = (earlier.sorted(words), later.sorted(words))

  expect placed.map(word => copy word.spelling) == new_order
  expect placed.sorted_by(word => word.old_place).map(word => copy word.spelling) == old_order
  expect placed.map(word => word.old_place).sorted() == List.filled_by(words.size, at => at)
  expect placed.filter(word => word.change is :stays).map(word => word.old_place).is_sorted()
  for place, word in placed {
    match word.change {
      :stays => {}
      :now_after(at) => expect at < place and placed[at].old_place > word.old_place
      :now_before(at) => expect at > place and placed[at].old_place < word.old_place
    }
  }
}
