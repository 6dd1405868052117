// An alphabet is a chain of letters, and rules add letters to it or move them.
import ./notation { Level, Rule, written }

// `level` is how the letter differs from the one before it, and is :letter for the first.
// `placed_by` is the last rule that placed it, or none if it's where the base alphabet has it.
pub data Entry { letter: Text, level: Level, placed_by: Rule? = none }

// It has at least one letter, and none twice.
pub type Alphabet { pub readonly entries: List<Entry> }

pub data RuleError { line: Int, message: Text }

const latin_chain = """
  ' ' < '-' < '' < '.' < 0 < 1 < 2 < 3 < 4 < 5 < 6 < 7 < 8 < 9
  < a <<< A < b <<< B < c <<< C < d <<< D < e <<< E < f <<< F < g <<< G < h <<< H < i <<< I
  < j <<< J < k <<< K < l <<< L < m <<< M < n <<< N < o <<< O < p <<< P < q <<< Q < r <<< R
  < s <<< S < t <<< T < u <<< U < v <<< V < w <<< W < x <<< X < y <<< Y < z <<< Z
  """

pub fn Alphabet.latin() -> Alphabet {
  Alphabet.parse(latin_chain) catch _ { panic("the built-in alphabet is valid") }
}

// Reads a base alphabet, such as `a <<< A < b <<< B`.
pub fn Alphabet.parse(text: Str) -> Alphabet {
  (first, rules) = notation.parse_chain(text)
  var entries: List<Entry> = [Entry { letter: first, level: :letter }], seen = Set.of([first])
  for rule in rules {
    if seen.has(rule.letter) {
      fail rule_error(rule, "{written(rule.letter)} is listed twice")
    }

    seen.add(rule.letter)
    entries.push(Entry { letter: rule.letter, level: rule.level })
  }

  Alphabet { entries }
}

fn rule_error(rule: Rule, take message: Text) -> RuleError {
  RuleError { line: rule.line, message }
}

pub fn Alphabet.find(self, letter: Str) -> Int? {
  @entries.find_where(entry => entry.letter == letter)
}

// Applies the rules in order.
pub fn Alphabet.with_rules(take self, rules: [Rule]) -> Alphabet {
  var alphabet = self
  for rule in rules { alphabet.apply(rule) }
  alphabet
}

spec fn letters(entries: [Entry]) -> [Text] { entries.map(entry => entry.letter) }

spec fn others(entries: [Entry], letter: Str) -> [Text] {
  letters(entries).filter(other => other != letter)
}

pub fn Alphabet.apply(edit self, rule: Rule) {
  claim if fails { identical(self, old self) }
  claim fails == (rule.letter == rule.anchor or not letters(old @entries).has(rule.anchor))
  claim if succeeds { letters(@entries).has(rule.letter) }

  // The letters that the rule doesn't place stay in their order.
  claim others(@entries, rule.letter) == others(old @entries, rule.letter)

  if @find(rule.anchor) is none {
    fail rule_error(rule, "{written(rule.anchor)} isn't in the alphabet yet, so it can't follow &")
  }

  if rule.letter == rule.anchor {
    fail rule_error(rule, "{written(rule.letter)} can't be placed next to itself")
  }

  if @find(rule.letter) is some(at) { remove_entry(edit @entries, at) }

  anchor_at = @find(rule.anchor) else panic("only another letter was removed")
  insert_entry(edit @entries, anchor_at, rule)
}

// The neighbors of the removed letter differ from each other as much as they did before.
fn remove_entry(edit entries: List<Entry>, at: Int) {
  claim letters(entries) == letters(old entries)[..at] + letters(old entries)[at + 1..]

  removed = entries.remove(at)
  if at < entries.size and removed.level.outranks(entries[at].level) {
    entries[at].level = removed.level
  }
}

// The letter goes next to the anchor's whole group, so `&c < č` puts it after C as well as c.
fn insert_entry(edit entries: List<Entry>, anchor_at: Int, rule: Rule) {
  claim letters(entries).has(rule.letter)
  claim others(entries, rule.letter) == others(old entries, rule.letter)

  entry = Entry { letter: rule.letter, level: rule.level, placed_by: rule }
  match rule.side {
    :after => {
      end = group_end(entries, anchor_at, rule.level)
      entries.insert(end, entry)
      proof inserting_keeps_others(old entries, entries, end, rule.letter)
    }
    :before => {
      start = group_start(entries, anchor_at, rule.level)
      entries.insert(start, Entry { ..entry, level: entries[start].level })
      entries[start + 1].level = rule.level
      proof inserting_keeps_others(old entries, entries, start, rule.letter)
    }
  }
}

// A group is a run of letters whose differences are all weaker than `level`.
pub fn group_start(entries: [Entry], at: Int, level: Level) -> Int {
  var start = at
  while start > 0 and level.outranks(entries[start].level) { start -= 1 }
  start
}

fn group_end(entries: [Entry], at: Int, level: Level) -> Int {
  var end = at + 1
  while end < entries.size and level.outranks(entries[end].level) { end += 1 }
  end
}

// Writes the alphabet as one chain, which `parse` reads.
pub fn Alphabet.text(self) -> Text {
  var text = written(@entries[0].letter)
  for entry in @entries[1..] { text.add(" {entry.level.sign} {written(entry.letter)}") }
  text
}

proof fn inserting_keeps_others(shorter: [Entry], longer: [Entry], at: Int, letter: Str) {
  require 0 <= at <= shorter.size, longer.size == shorter.size + 1, longer[at].letter == letter
  require every i in 0..shorter.size {
    shorter[i].letter == longer[if i < at { i } else { i + 1 }].letter
  }

  claim others(longer, letter) == others(shorter, letter)

  prove letters(longer) == letters(shorter)[..at] + [longer[at].letter] + letters(shorter)[at..]
}
