// What changed between the alphabets of two proposals.
part proofs/changes

import ./alphabet { Alphabet, Entry }
import ./consolidation { placing_rules }
import ./distances { distance, distance_by_rules, has_letter, has_ruled_distances, is_defined }
import ./history { Evidence }
import ./notation { Rule }
import ./word_order { agree_except, skip_alike_except, sorting_distance }

pub data Changes {
  rules: List<Rule>,  // one for each letter that's new or placed differently, in the new order
  dropped_letters: List<Text>,  // in the old order, and without those that are now marks
  newly_skipped: List<Text>,  // in Unicode order
  no_longer_skipped: List<Text>,  // in Unicode order
  pieces: Set<Text>,  // all the letters and marks that those four name as changed
}

pub fn Changes.new(was: Alphabet, now: Alphabet) -> Changes {
  // No change is missed.
  claim agree_except(was.entries, now.entries, result.pieces)
  claim skip_alike_except(was.marks, now.marks, result.pieces)

  // A piece counts as changed just if it gets a rule, is no longer a letter, or only one skips it.
  claim every piece: Text {
    result.pieces.has(piece)
      == ((any rule in result.rules { rule.letter == piece })
        or (has_letter(was.entries, piece) and not has_letter(now.entries, piece))
        or was.marks.has(piece) != now.marks.has(piece))
  }

  rules = placing_rules(was, now, Evidence(was, now).surest_first())
  dropped_letters = letters_dropped(was, now)
  (newly_skipped, no_longer_skipped) = (now.marks_not_in(was), was.marks_not_in(now))
  pieces = Set.of(rules.map(rule => rule.letter))
    .union(Set.of(dropped_letters))
    .union(Set.of(newly_skipped))
    .union(Set.of(no_longer_skipped))
  proof unplaced_letters_agree(was.entries, now.entries, rules, pieces)
  Changes { rules, dropped_letters, newly_skipped, no_longer_skipped, pieces }
}

fn letters_dropped(was: Alphabet, now: Alphabet) -> List<Text> {
  claim every letter: Text {
    result.has(letter)
      == (has_letter(was.entries, letter)
        and not has_letter(now.entries, letter)
        and not now.marks.has(letter))
  }

  was.letters_not_in(now).filter(letter => not now.marks.has(letter))
}
