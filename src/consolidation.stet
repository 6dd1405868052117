// Works back from an alphabet to rules that give it, with no letter placed twice.
part proofs/consolidation

import unicode
import ./alphabet { Alphabet, Entry, group_start }
import ./distances {
  can_apply, distance, distance_by_rules, gap, has_letter, has_ruled_distances, is_defined,
  position, strength,
}
import ./increasing { longest_increasing }
import ./notation { Level, Rule, Skip, Statement }
import ./rule_files { accounts_for, can_follow_statements, follows_statements }
import ./word_order { agree_except, skip_alike_except, sorting_distance, sorts_before }

// Returns rules that turn the base into the target. The rules are proved right, but writing and
// reading them isn't, so the text is read back on every call.
pub fn consolidate(base: Alphabet, target: Alphabet) -> Text {
  proved require accounts_for(target, base)
  claim gives(base, result, target)

  text = notation.write_rules(consolidated_rules(base, target))
  if not gives(base, text, target) { panic("the consolidated rules give another order") }
  text
}

// The skips come last, since a rule may be anchored at a base letter that ends up as a mark.
fn consolidated_rules(base: Alphabet, target: Alphabet) -> List<Statement> {
  proved require accounts_for(target, base)
  claim can_follow_statements(base.entries, result)
  claim call_for(result, base, target)
  claim rule_files.placings(result).all_distinct(rule => rule.letter)

  // No letter is preferred, so that any rules for one alphabet give the same text.
  rules = placing_rules(base, target, [])
  marks = target.sorted_marks()
  statements = as_statements(rules, marks)
  proof base_accepts_statements(base, target, statements, rules, marks)
  proof statements_call_for_target(base, target, statements, rules, marks)
  statements
}

fn as_statements(rules: [Rule], marks: [Text]) -> List<Statement> {
  claim places_then_skips(result, rules, marks)

  rules.map(rule => Statement.place(rule)) + marks.map(mark => Statement.skip(Skip { mark }))
}

fn gives(base: Alphabet, text: Str, target: Alphabet) -> Bool {
  rebuilt = base.with_rules(notation.parse_rules(text)) catch _ { return false }
  rebuilt.sorted_marks() == target.sorted_marks()
    and rebuilt.entries.map(entry => (entry.letter[..], entry.level))
      == target.entries.map(entry => (entry.letter[..], entry.level))
}

// The base never refuses the consolidated rules, and they order any two words as the target does.
pub proof fn consolidated_rules_give_the_same_order(base: Alphabet, target: Alphabet) {
  require accounts_for(target, base)
  claim if consolidated_rules(base, target) returns rules {
    can_follow_statements(base.entries, rules)
      and if base.with_rules(rules) returns rebuilt { sort_alike(rebuilt, target) }
  }

  if consolidated_rules(base, target) returns rules {
    if base.with_rules(rules) returns rebuilt {
      same_rules_sort_alike(rebuilt, target, base, rules)
    }
  }
}

pub spec fn sort_alike(one: Alphabet, other: Alphabet) -> Bool {
  every a: Text {
    every b: Text {
      sorts_before(one.entries, one.marks, a, b) == sorts_before(other.entries, other.marks, a, b)
    }
  }
}

// Returns a rule for each of the target's letters that isn't already in place in the source, in the
// target's order. When two letters have passed each other, either could get the rule. Then the
// letters in the first of the preferred sets stay, then those in the next, and then any others.
pub fn placing_rules(source: Alphabet, target: Alphabet, preferred: [Set<Text>]) -> List<Rule> {
  claim can_apply(source.entries, result)
  claim every entry in target.entries { is_defined(source.entries, result, entry.letter) }
  claim has_ruled_distances(target.entries, source.entries, result)

  // They place only the target's letters, and none twice.
  claim every rule in result { has_letter(target.entries, rule.letter) }
  claim result.all_distinct(rule => rule.letter)

  // The notation can say each of them.
  claim every rule in result { rule.side == :after or rule.level != :same }

  entries = target.entries
  in_place = letters_in_place(source, target, preferred)
  spec kept = in_place
  var rules = List<Rule>(), start = 0
  for run, end in in_place + [entries.size] {
    invariant start == if run > kept.size { entries.size + 1 } else { run_start(kept, run) }
    invariant settles(source, target, kept, rules, start)

    for at in start..end {
      invariant settles(source, target, kept, rules, at)

      rule = rule_in_run(source, entries, start, end, at)
      proof rule_settles_its_letter(source, target, kept, rules, rule, run, at)
      rules.push(rule)
    }

    start = end + 1
  }

  rules
}

// Returns the rule for the letter at `at`, which is in the run `entries[start..end]`.
fn rule_in_run(source: Alphabet, entries: [Entry], start: Int, end: Int, at: Int) -> Rule {
  proved require 0 <= start <= at < end <= entries.size
  claim is_rule_for(source.entries, entries, end, at, result)

  Entry { letter, level, .. } = entries[at]
  if end < entries.size {
    // The letter goes before the next one that's in place if it's closer to that, or comes first.
    to_next = strongest(entries, at, end)
    if at == 0 or level.outranks(to_next) {
      return Rule { anchor: entries[end].letter, side: :before, level: to_next, letter }
    }
  }

  if at > start {
    return Rule { anchor: entries[at - 1].letter, level, letter }
  }

  if start > 0 {
    // This writes `&c < č`, as people do, where `&C < č` would have the same effect.
    return Rule { anchor: entries[group_start(entries, start - 1, level)].letter, level, letter }
  }

  // The run is the whole alphabet. It places every letter, so any other one can anchor it.
  Rule { anchor: source.entries[0].letter, side: :before, level, letter }
}

// A letter that both alphabets have.
data Shared { in_source: Int, in_target: Int }

// Returns the positions in the target of the letters that need no rule.
fn letters_in_place(source: Alphabet, target: Alphabet, preferred: [Set<Text>]) -> List<Int> {
  claim can_all_stay(source, target, result)

  var common = List<Shared>()
  for in_target, entry in target.entries {
    invariant every letter in common {
      is_shared(source, target, letter) and letter.in_target < in_target
    }

    invariant if in_target > 0 and start_alike(source, target) {
      common.size > 0 and common[0].in_target == 0
    }

    if source.find(entry.letter) is some(in_source) { common.push(Shared { in_source, in_target }) }
  }

  var kept = List<Shared>()
  for letters in preferred {
    candidates = common.filter(shared => letters.has(target.entries[shared.in_target].letter))
    keep_more(source, target, edit kept, candidates)
  }

  keep_more(source, target, edit kept, common)
  proof chain_can_stay(source, target, kept)
  kept.map(letter => letter.in_target)
}

// Adds each candidate that fits among the kept letters. A longest run of them that both alphabets
// have in one order goes first, so that one letter which moved far can't shut out all it passed.
fn keep_more(source: Alphabet, target: Alphabet, edit kept: List<Shared>, candidates: [Shared]) {
  proved require is_chain(source, target, kept)
  proved require every letter in candidates { is_shared(source, target, letter) }
  claim is_chain(source, target, kept)
  claim if candidates.first()?.in_target == 0 { kept.size > 0 }

  for at in longest_increasing(candidates.map(letter => letter.in_source)) {
    keep_if_fits(source, target, edit kept, candidates[at])
  }

  for letter in candidates { keep_if_fits(source, target, edit kept, letter) }
}

fn keep_if_fits(source: Alphabet, target: Alphabet, edit kept: List<Shared>, letter: Shared) {
  proved require is_chain(source, target, kept), is_shared(source, target, letter)
  claim is_chain(source, target, kept)
  claim if letter.in_target == 0 or (old kept).size > 0 { kept.size > 0 }

  at = kept.partition_point(other => other.in_target < letter.in_target)
  if can_follow(source, target, kept.get(at - 1), letter)
      and (at == kept.size or can_follow(source, target, letter, kept[at])) {
    kept.insert(at, letter)
  }
}

// A letter can stay if it's as far after the last one that stays in both alphabets. But the
// notation has no [before] for =, so one that follows an = needs an earlier equal to stay too.
fn can_follow(source: Alphabet, target: Alphabet, last_kept: Shared?, letter: Shared) -> Bool {
  proved require is_shared(source, target, letter)
  proved require if last_kept is some(last) { is_shared(source, target, last) }
  claim result
    == if last_kept is some(last) {
      is_link(source, target, last, letter)
    } else {
      target.entries[letter.in_target].level != :same
    }

  level = target.entries[letter.in_target].level
  last = last_kept else return level != :same
  if last.in_source >= letter.in_source or last.in_target >= letter.in_target { return false }
  apart = strongest(target.entries, last.in_target, letter.in_target)
  apart == strongest(source.entries, last.in_source, letter.in_source)
    and (level != :same or apart == :same)
}

// Returns the strongest sign between a letter and a later one.
fn strongest(entries: [Entry], from: Int, to: Int) -> Level {
  proved require 0 <= from < to < entries.size
  claim strength(result) == gap(entries, from, to)

  var level = Level.same
  for done, entry in entries[from + 1..=to] {
    invariant strength(level) == max(gap(entries, from, from + done), strength(:same))

    if entry.level.outranks(level) { level = entry.level }
  }

  level
}
