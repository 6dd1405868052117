// When two letters swap places, the alphabets alone can't say which of them moved. The rules that
// placed them can.
import ./alphabet { Alphabet }
import ./notation { Rule, Skip, Statement }

// What the rules of two proposals show about the letters that didn't move. The first set is
// certain. The others are guesses, from the surest to the least sure.
pub data Evidence {
  left_alone_by_amendment: Set<Text>,  // empty unless the new rules are the old ones with more
  from_base: Set<Text>,  // neither proposal places these
  anchored_in_base: Set<Text>,  // both place these by the same rules, all the way back to the base
  with_same_rule: Set<Text>,  // both have the same rule for these, though its anchor may have moved
}

// Both alphabets have the same base.
pub fn Evidence.new(was: Alphabet, now: Alphabet) -> Evidence {
  (from_base, shared_rules) = placed_alike(was, now)
  Evidence {
    left_alone_by_amendment: left_alone_by_amendment(was, now),
    from_base,
    anchored_in_base: anchored_in(from_base, shared_rules),
    with_same_rule: Set.of(shared_rules.map(rule => rule.letter)),
  }
}

pub fn Evidence.surest_first(take self) -> List<Set<Text>> {
  [@left_alone_by_amendment, @from_base, @anchored_in_base, @with_same_rule]
}

// A rule moves only its own letter, so those that an amendment doesn't place can't have moved.
fn left_alone_by_amendment(was: Alphabet, now: Alphabet) -> Set<Text> {
  added = amendment(was.history, now.history) else return Set()
  var letters = Set.of(was.entries.map(entry => entry.letter))
  for statement in added {
    if statement is :place(rule) { letters.swap_remove(rule.letter) }
  }

  letters
}

// If the later rules are the earlier ones with more at the end, returns what was added.
fn amendment(earlier: [Statement], later: [Statement]) -> [Statement]? {
  from later

  if later.first_items(earlier.size).map(without_line) != earlier.map(without_line) { return none }
  later[earlier.size..]
}

fn without_line(statement: Statement) -> Statement {
  match statement {
    :place(rule) => :place(Rule { ..rule, line: 1 })
    :skip(skip) => :skip(Skip { ..skip, line: 1 })
  }
}

// Returns the letters that both alphabets have from the base, and the rules that are in force in
// both.
fn placed_alike(one: Alphabet, other: Alphabet) -> (Set<Text>, List<Rule>) {
  var from_base = Set<Text>(), shared_rules = List<Rule>()
  for entry in one.entries {
    at = other.find(entry.letter) else continue
    match (entry.placed_by, other.entries[at].placed_by) {
      (none, none) => from_base.add(entry.letter)
      (some(rule), some(twin)) if Rule { ..rule, line: twin.line } == twin =>
        shared_rules.push(rule)
      else => {}
    }
  }

  (from_base, shared_rules)
}

// Returns the letters whose anchors lead back to one of the roots. No two rules place one letter,
// and none places a root. The anchors matter, since `&č <<< Č` may be in both proposals, and still
// move Č along with č.
fn anchored_in(roots: Set<Text>, rules: [Rule]) -> Set<Text> {
  var found = Set<Text>(), anchors = roots.keys()
  while anchors.pop() is some(anchor) {
    for rule in rules {
      if rule.anchor != anchor { continue }
      found.add(rule.letter)
      anchors.push(rule.letter)
    }
  }

  found
}
