// An alphabet is a chain of letters, and rules add letters to it, move them or skip them.
import ./distances { has_letter, has_no_repeats, has_origin, is_placed, keeps_others, records_rule }
import ./notation { Level, Rule, Skip, Statement, written }
import ./rule_files { accounts_for, can_follow_statements, follows_statements }

// `level` is how the letter differs from the one before it, and is :letter for the first.
// `placed_by` is the last rule that placed it, or none if it's where the base alphabet has it.
pub data Entry { letter: Text, level: Level, placed_by: Rule? = none } where not letter.is_empty()

// The characters that are skipped, each with the line of the last rule that skipped it.
pub type Marks = Map<Text, Int>

// `history` and the entries' `placed_by` both hold rules, but answer different questions. `history`
// has every statement, even a skip or a rule that was overridden, since that's how `compare` knows
// an amendment. `placed_by` has just the rule that's in force for one letter, which `why` cites and
// `compare` guesses by. Finding that in `history` would take a search for each letter.
pub type Alphabet {
  pub readonly entries: List<Entry>,
  pub readonly marks: Marks = Map(),
  pub readonly history: List<Statement> = [],  // what has been applied to the base, in order
}
  // It has at least one letter, and none twice.
  claim @entries.size > 0 and @entries[0].level == :letter
  claim has_no_repeats(@entries)
  // Nothing is both a letter and a mark.
  claim every mark: Text { not (@marks.has(mark) and has_letter(@entries, mark)) }

pub data RuleError { line: Int, message: Text }

const latin_chain = """
  ' ' < '-' < '' < '.' < 0 < 1 < 2 < 3 < 4 < 5 < 6 < 7 < 8 < 9
  < a <<< A < b <<< B < c <<< C < d <<< D < e <<< E < f <<< F < g <<< G < h <<< H < i <<< I
  < j <<< J < k <<< K < l <<< L < m <<< M < n <<< N < o <<< O < p <<< P < q <<< Q < r <<< R
  < s <<< S < t <<< T < u <<< U < v <<< V < w <<< W < x <<< X < y <<< Y < z <<< Z
  """

pub fn Alphabet.latin() -> Alphabet {
  Alphabet.parse(latin_chain) catch _ { panic("the built-in alphabet is valid") }
}

// Reads a base alphabet, such as `a <<< A < b <<< B`.
pub fn Alphabet.parse(text: Str) -> Alphabet {
  claim if succeeds { result.marks.is_empty() }

  (first, rules) = notation.parse_chain(text)
  var entries: List<Entry> = [Entry { letter: first, level: :letter }], seen = Set.of([first])
  for rule in rules {
    invariant has_no_repeats(entries) and every entry in entries { seen.has(entry.letter) }

    if seen.has(rule.letter) {
      fail rule_error(rule, "{written(rule.letter)} is listed twice")
    }

    seen.add(rule.letter)
    entries.push(Entry { letter: rule.letter, level: rule.level })
  }

  Alphabet { entries }
}

fn rule_error(rule: Rule, take message: Text) -> RuleError {
  RuleError { line: rule.line, message }
}

pub fn Alphabet.find(self, letter: Str) -> Int? {
  @entries.find_where(entry => entry.letter == letter)
}

// Returns the letters that the other alphabet lacks, in this one's order.
pub fn Alphabet.letters_not_in(self, other: Alphabet) -> List<Text> {
  claim every letter: Text {
    result.has(letter) == (has_letter(@entries, letter) and not has_letter(other.entries, letter))
  }

  @entries.map(entry => entry.letter).filter(letter => other.find(letter) is none)
}

// Returns the marks in Unicode order.
pub fn Alphabet.sorted_marks(self) -> List<Text> {
  claim every mark: Text { result.has(mark) == @marks.has(mark) }

  @marks.keys().sorted()
}

// Returns the marks that the other alphabet doesn't skip, in Unicode order.
pub fn Alphabet.marks_not_in(self, other: Alphabet) -> List<Text> {
  claim every mark: Text {
    result.has(mark) == (@marks.has(mark) and not other.marks.has(mark))
  }

  @sorted_marks().filter(mark => not other.marks.has(mark))
}

// Applies the rules in order.
pub fn Alphabet.with_rules(take self, statements: [Statement]) -> Alphabet {
  claim succeeds == can_follow_statements(old @entries, statements)
  claim if succeeds { follows_statements(result, old self, statements) }
  claim if succeeds { accounts_for(result, old self) }

  var alphabet = self
  for at, statement in statements {
    invariant can_follow_statements(old @entries, statements[..at])
    invariant follows_statements(alphabet, old self, statements[..at])
    invariant accounts_for(alphabet, old self)

    match statement {
      :place(rule) => alphabet.apply(rule)
      :skip(skip) => {
        alphabet.skip(skip)
        proof rule_files.skip_leaves_a_letter(
          old @entries,
          statements[..at],
          skip,
          alphabet.entries[0].letter,
        )
      }
    }
  }

  alphabet
}

pub fn Alphabet.apply(edit self, rule: Rule) {
  claim if fails { identical(self, old self) }
  claim fails == (rule.letter == rule.anchor or not has_letter(old @entries, rule.anchor))
  claim if succeeds { is_placed(@entries, rule) }
  claim keeps_others(old @entries, @entries, rule.letter)
  claim if succeeds { records_rule(old @entries, @entries, rule) }
  claim keeps_other_marks(old @marks, @marks, rule.letter)

  if @marks.has(rule.anchor) {
    fail rule_error(rule, "{written(rule.anchor)} is skipped, so it can't follow &")
  }

  if @find(rule.anchor) is none {
    fail rule_error(rule, "{written(rule.anchor)} isn't in the alphabet yet, so it can't follow &")
  }

  if rule.letter == rule.anchor {
    fail rule_error(rule, "{written(rule.letter)} can't be placed next to itself")
  }

  if @find(rule.letter) is some(at) { remove_entry(edit @entries, at) }

  anchor_at = @find(rule.anchor) else panic("only another letter was removed")
  insert_entry(edit @entries, anchor_at, rule)
  @marks.swap_remove(rule.letter)
  @history.push(:place(rule))
}

pub fn Alphabet.skip(edit self, skip: Skip) {
  claim if fails { identical(self, old self) }
  claim fails == every entry in old @entries { entry.letter == skip.mark }
  claim if succeeds { @marks.get(skip.mark) == skip.line }
  claim keeps_others(old @entries, @entries, skip.mark)
  claim every entry in @entries { has_origin(old @entries, entry) }
  claim keeps_other_marks(old @marks, @marks, skip.mark)

  if @find(skip.mark) is some(at) {
    if @entries.size == 1 {
      message = "{written(skip.mark)} is the alphabet's only letter, so it can't be skipped"
      fail RuleError { line: skip.line, message }
    }

    remove_entry(edit @entries, at)
  }

  @marks[skip.mark] = skip.line
  @history.push(:skip(skip))
}

spec fn keeps_other_marks(was: Marks, now: Marks, letter: Str) -> Bool {
  every other: Text { other == letter or now.get(other) == was.get(other) }
}

// The neighbors of the removed letter differ from each other as much as they did before.
fn remove_entry(edit entries: List<Entry>, at: Int) {
  proved require 0 <= at < entries.size, has_no_repeats(entries), entries[0].level == :letter
  claim has_no_repeats(entries) and (entries.is_empty() or entries[0].level == :letter)
  claim not has_letter(entries, (old entries)[at].letter)
  claim keeps_others(old entries, entries, (old entries)[at].letter)
  claim every entry in entries { has_origin(old entries, entry) }

  removed = entries.remove(at)
  if at < entries.size and removed.level.outranks(entries[at].level) {
    entries[at].level = removed.level
  }

  proof distances.one_more_keeps_others(entries, old entries, at)
}

// The letter goes next to the anchor's whole group, so `&c < č` puts it after C as well as c.
fn insert_entry(edit entries: List<Entry>, anchor_at: Int, rule: Rule) {
  proved require 0 <= anchor_at < entries.size, entries[anchor_at].letter == rule.anchor
  proved require has_no_repeats(entries),
    entries[0].level == :letter,
    not has_letter(entries, rule.letter)
  claim has_no_repeats(entries) and entries.size > 0 and entries[0].level == :letter
  claim keeps_others(old entries, entries, rule.letter)
  claim is_placed(entries, rule)
  claim records_rule(old entries, entries, rule)

  entry = Entry { letter: rule.letter, level: rule.level, placed_by: rule }
  match rule.side {
    :after => {
      end = group_end(entries, anchor_at, rule.level)
      entries.insert(end, entry)
      proof distances.one_more_keeps_others(old entries, entries, end)
      proof distances.placed_after_group(entries, anchor_at, end, rule)
    }
    :before => {
      start = group_start(entries, anchor_at, rule.level)
      entries.insert(start, Entry { ..entry, level: entries[start].level })
      entries[start + 1].level = rule.level
      proof distances.one_more_keeps_others(old entries, entries, start)
      proof distances.placed_before_group(entries, anchor_at + 1, start, rule)
    }
  }
}

// A group is a run of letters whose differences are all weaker than `level`.
pub fn group_start(entries: [Entry], at: Int, level: Level) -> Int {
  proved require 0 <= at < entries.size
  claim 0 <= result <= at and (result == 0 or not level.outranks(entries[result].level))
  claim every i in result + 1..=at { level.outranks(entries[i].level) }

  var start = at
  while start > 0 and level.outranks(entries[start].level) { start -= 1 }
  start
}

fn group_end(entries: [Entry], at: Int, level: Level) -> Int {
  proved require 0 <= at < entries.size
  claim at < result <= entries.size
  claim result == entries.size or not level.outranks(entries[result].level)
  claim every i in at + 1..result { level.outranks(entries[i].level) }

  var end = at + 1
  while end < entries.size and level.outranks(entries[end].level) { end += 1 }
  end
}
