// Works back from an alphabet to rules that give it, with no letter placed twice.
import ./alphabet { Alphabet, Entry, group_start }
import ./increasing { longest_increasing }
import ./notation { Level, Rule }

// Returns rules that turn the base into the target, which has all of the base's letters.
pub fn consolidate(base: Alphabet, target: Alphabet) -> Text {
  text = changes(base, target)
  if not gives(base, text, target) { panic("the consolidated rules give another order") }
  text
}

fn gives(base: Alphabet, text: Str, target: Alphabet) -> Bool {
  rebuilt = base.with_rules(notation.parse_rules(text)) catch _ { return false }
  rebuilt.text() == target.text()
}

// Writes a chain for each run of the target's letters that aren't already in place in the source.
pub fn changes(source: Alphabet, target: Alphabet) -> Text {
  notation.write_rules(placing_rules(source, target))
}

// Returns a rule for each of those letters, in the target's order.
pub fn placing_rules(source: Alphabet, target: Alphabet) -> List<Rule> {
  entries = target.entries
  var rules = List<Rule>(), start = 0
  for end in letters_in_place(source, target) + [entries.size] {
    for at in start..end { rules.push(rule_in_run(source, entries, start, end, at)) }
    start = end + 1
  }

  rules
}

// Returns the rule for the letter at `at`, which is in the run `entries[start..end]`.
fn rule_in_run(source: Alphabet, entries: [Entry], start: Int, end: Int, at: Int) -> Rule {
  proved require start <= at < end

  Entry { letter, level, .. } = entries[at]
  if at > start {
    return Rule { anchor: entries[at - 1].letter, level, letter }
  }

  if start > 0 {
    // This writes `&c < č`, as people do, where `&C < č` would have the same effect.
    return Rule { anchor: entries[group_start(entries, start - 1, level)].letter, level, letter }
  }

  // If the run is the whole alphabet, it places every letter, so any other one can anchor it.
  anchor = entries.get(end) else source.entries[0]
  Rule { anchor: anchor.letter, side: :before, level, letter }
}

// A letter that both alphabets have.
data Shared { in_source: Int, in_target: Int }

// Returns the positions in the target of the letters that need no rule.
fn letters_in_place(source: Alphabet, target: Alphabet) -> List<Int> {
  var common = List<Shared>()
  for in_target, entry in target.entries {
    if source.find(entry.letter) is some(in_source) { common.push(Shared { in_source, in_target }) }
  }

  var kept = List<Shared>()
  for at in longest_increasing(common.map(letter => letter.in_source)) {
    letter = common[at]
    if can_stay(source, target, kept.last(), letter) { kept.push(letter) }
  }

  kept.map(letter => letter.in_target)
}

// A rule can't change how a letter that it doesn't name differs from the one before it. So a letter
// can stay only if that difference is also its difference from the last letter that stayed, in both
// alphabets.
fn can_stay(source: Alphabet, target: Alphabet, last_kept: Shared?, letter: Shared) -> Bool {
  level = target.entries[letter.in_target].level
  last = last_kept else return level == :letter
  level == strongest(source.entries[last.in_source + 1..=letter.in_source])
    and level == strongest(target.entries[last.in_target + 1..=letter.in_target])
}

fn strongest(entries: [Entry]) -> Level {
  var level = Level.same
  for entry in entries {
    if entry.level.outranks(level) { level = entry.level }
  }

  level
}

// Returns the letters that `changes` places, and those that only the source has.
pub fn changed_letters(source: Alphabet, target: Alphabet) -> Set<Text> {
  in_place = Set.of(letters_in_place(source, target).map(at => target.entries[at].letter))
  Set.of((source.entries + target.entries).map(entry => entry.letter)).difference(in_place)
}
