// When two letters swap places, the alphabets alone can't say which of them moved. The rules that
// placed them can.
import ./alphabet { Alphabet }
import ./notation { Rule, Skip, Statement }

// Returns sets of letters, starting with those that have the best reason to count as unchanged.
// Both alphabets have the same base.
pub fn likely_unchanged(source: Alphabet, target: Alphabet) -> List<Set<Text>> {
  guesses = placed_alike(source, target)
  added = amendment(source.history, target.history) else return guesses

  // A rule moves only its own letter, so these are certain.
  [letters_left_alone(source, added)] + guesses
}

// If the later rules are the earlier ones with more at the end, returns what was added.
fn amendment(earlier: [Statement], later: [Statement]) -> [Statement]? {
  from later

  if later.first_items(earlier.size).map(without_line) != earlier.map(without_line) { return none }
  later[earlier.size..]
}

fn without_line(statement: Statement) -> Statement {
  match statement {
    :place(rule) => :place(Rule { ..rule, line: 1 })
    :skip(skip) => :skip(Skip { ..skip, line: 1 })
  }
}

fn letters_left_alone(alphabet: Alphabet, statements: [Statement]) -> Set<Text> {
  var letters = Set.of(alphabet.entries.map(entry => entry.letter))
  for statement in statements {
    if statement is :place(rule) { letters.swap_remove(rule.letter) }
  }

  letters
}

// Returns sets of letters that both alphabets came by in the same way, with the surest first.
fn placed_alike(one: Alphabet, other: Alphabet) -> List<Set<Text>> {
  var from_base = Set<Text>(), shared_rules = List<Rule>()
  for entry in one.entries {
    at = other.find(entry.letter) else continue
    match (entry.placed_by, other.entries[at].placed_by) {
      (none, none) => from_base.add(entry.letter)
      (some(rule), some(twin)) if Rule { ..rule, line: twin.line } == twin =>
        shared_rules.push(rule)
      else => {}
    }
  }

  // `&č <<< Č` may be in both proposals, and still move Č along with č.
  [from_base, anchored_in(from_base, shared_rules), Set.of(shared_rules.map(rule => rule.letter))]
}

// Returns the letters whose anchors lead back to one of the roots. No two rules place one letter,
// and none places a root.
fn anchored_in(roots: Set<Text>, rules: [Rule]) -> Set<Text> {
  var found = Set<Text>(), anchors = roots.keys()
  while anchors.pop() is some(anchor) {
    for rule in rules {
      if rule.anchor != anchor { continue }
      found.add(rule.letter)
      anchors.push(rule.letter)
    }
  }

  found
}
