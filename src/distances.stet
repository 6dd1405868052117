// What an alphabet and a rule mean, in the terms that claims use. None of this is ever run.
//
// The distance from one letter to another says which comes first, and how much they differ. It's
// 4 if the strongest sign between them is <, 3 for <<, 2 for <<< and 1 for =, and is negative if
// the second letter is the earlier. So in `a <<< A < b`, a to A is 2, and b to a is -4.
part proofs/distances

import ./alphabet { Entry }
import ./notation { Level, Rule }

pub spec fn strength(level: Level) -> Int { 4 - Int(level) }

pub spec fn has_no_repeats(entries: [Entry]) -> Bool { entries.all_distinct(entry => entry.letter) }

// Returns the letter's index, or -1 if it isn't there.
pub spec fn position(entries: [Entry], letter: Str) -> Int {
  opaque

  claim -1 <= result < entries.size
  claim if result >= 0 { entries[result].letter == letter }
  claim every i in 0..entries.size {
    if entries[i].letter == letter { 0 <= result <= i }
  }

  entries.find_where(entry => entry.letter == letter) else -1
}

pub spec fn has_letter(entries: [Entry], letter: Str) -> Bool { position(entries, letter) >= 0 }

// The strength of the strongest sign between an index and a later one.
pub spec fn gap(entries: [Entry], from: Int, to: Int) -> Int {
  claim 0 <= result <= 4
  claim (result > 0) == (0 <= from < to < entries.size)

  if not (0 <= from < to < entries.size) { return 0 }
  max(gap(entries, from, to - 1), strength(entries[to].level))
}

pub spec fn distance(entries: [Entry], from: Str, to: Str) -> Int {
  (i, j) = (position(entries, from), position(entries, to))
  if i <= j { gap(entries, i, j) } else { -gap(entries, j, i) }
}

// The distance from another letter to the rule's, given its distance to the anchor. If it differs
// from the anchor by less than the rule's sign, it has the letter on the rule's side, by that sign.
// Any other has the letter just as it has the anchor, so nothing else comes between those two.
pub spec fn ruled_distance(rule: Rule, to_anchor: Int) -> Int {
  sign = strength(rule.level)
  if to_anchor <= -sign or to_anchor >= sign { return to_anchor }
  if rule.side == :after { sign } else { -sign }
}

// The rule's letter is where the rule says, and at its level.
pub spec fn is_placed(entries: [Entry], rule: Rule) -> Bool {
  has_letter(entries, rule.letter) and every other: Text {
    if has_letter(entries, other) and other != rule.letter {
      distance(entries, other, rule.letter)
        == ruled_distance(rule, distance(entries, other, rule.anchor))
    }
  }
}

// Apart from `letter`, both have the same letters, in the same order, and differing by as much.
pub spec fn keeps_others(was: [Entry], now: [Entry], letter: Str) -> Bool {
  (every a: Text { a == letter or has_letter(now, a) == has_letter(was, a) }) and every a: Text {
    every b: Text {
      if has_letter(was, a) and has_letter(was, b) and a != letter and b != letter {
        distance(now, a, b) == distance(was, a, b)
      }
    }
  }
}

pub spec fn has_origin(entries: [Entry], entry: Entry) -> Bool {
  any other in entries {
    other.letter == entry.letter and other.placed_by == entry.placed_by
  }
}

// The rule's letter names that rule as its origin, and every other letter keeps its own.
pub spec fn records_rule(was: [Entry], now: [Entry], rule: Rule) -> Bool {
  every entry in now {
    if entry.letter == rule.letter { entry.placed_by == rule } else { has_origin(was, entry) }
  }
}

// The base has this letter, or one of the rules places it.
pub spec fn is_defined(base: [Entry], rules: [Rule], letter: Str) -> Bool {
  has_letter(base, letter) or any rule in rules { rule.letter == letter }
}

// Each rule's anchor is another letter, which is defined by then.
pub spec fn can_apply(base: [Entry], rules: [Rule]) -> Bool {
  every at, rule in rules {
    rule.letter != rule.anchor and is_defined(base, rules[..at], rule.anchor)
  }
}

// The distance between two letters that the rules call for, when they apply in order.
pub spec fn distance_by_rules(base: [Entry], rules: [Rule], from: Str, to: Str) -> Int {
  rule = rules.last() else return distance(base, from, to)
  earlier = rules[..rules.size - 1]
  if from == to { return 0 }
  if to == rule.letter {
    return ruled_distance(rule, distance_by_rules(base, earlier, from, rule.anchor))
  }

  if from == rule.letter {
    return -ruled_distance(rule, distance_by_rules(base, earlier, to, rule.anchor))
  }

  distance_by_rules(base, earlier, from, to)
}

// The entries are at the distances that the base and the rules give.
pub spec fn has_ruled_distances(entries: [Entry], base: [Entry], rules: [Rule]) -> Bool {
  every a: Text {
    every b: Text {
      if has_letter(entries, a) and has_letter(entries, b) {
        distance(entries, a, b) == distance_by_rules(base, rules, a, b)
      }
    }
  }
}
