// Compares two words, given as the ranks of their letters and marks.
import ./distances { strength }
import ./notation { Level }

// Where a letter sorts: among the letters, among that letter's accents, and among that accent's
// cases.
pub data Rank { letter: u32, accent: u32 = 0, case: u32 = 0 }

pub fn Rank.at_level(self, level: Level) -> u32 {
  match level {
    :letter => @letter
    :accent => @accent
    :case => @case
    :same => 0
  }
}

// The strength of the strongest level at which the ranks differ, which is negative if `other` is
// lower.
pub spec fn Rank.distance_to(self, other: Rank) -> Int {
  level: Level = if @letter != other.letter {
    :letter
  } else if @accent != other.accent {
    :accent
  } else {
    :case
  }

  if self == other { return 0 }
  if @at_level(level) < other.at_level(level) { strength(level) } else { -strength(level) }
}

// `at` counts letters from 0. If one word is the start of the other, it's the shorter one's size.
pub data Difference { level: Level, at: Size }

// The words' first `count` letters are equal at this level.
pub spec fn agree_up_to(a: [Rank], b: [Rank], level: Level, count: Int) -> Bool {
  0 <= count <= min(a.size, b.size)
    and every i in 0..count { a[i].at_level(level) == b[i].at_level(level) }
}

pub spec fn agree(a: [Rank], b: [Rank], level: Level) -> Bool {
  a.size == b.size and agree_up_to(a, b, level, a.size)
}

// The words agree before `at`, and there `a` ends or has the lower letter.
pub spec fn is_lower_at(a: [Rank], b: [Rank], level: Level, at: Int) -> Bool {
  agree_up_to(a, b, level, at)
    and at < b.size
    and (at == a.size or a[at].at_level(level) < b[at].at_level(level))
}

pub spec fn is_lower(a: [Rank], b: [Rank], level: Level) -> Bool {
  any at in 0..b.size { is_lower_at(a, b, level, at) }
}

// Letters decide. Accents only decide between the same letters, and case between the same accents.
pub spec fn comes_before(a: [Rank], b: [Rank]) -> Bool {
  is_lower(a, b, :letter)
    or (agree(a, b, :letter) and is_lower(a, b, :accent))
    or (agree(a, b, :letter) and agree(a, b, :accent) and is_lower(a, b, :case))
}

// Returns where the words first differ at this level.
fn first_difference(a: [Rank], b: [Rank], level: Level) -> Size? {
  claim (result is none) == agree(a, b, level)
  claim if result is some(at) { is_lower_at(a, b, level, at) or is_lower_at(b, a, level, at) }

  shorter = min(a.size, b.size)
  for at in 0..shorter {
    if a[at].at_level(level) != b[at].at_level(level) { return at }
  }

  if a.size == b.size { none } else { shorter }
}

// Returns the difference that orders the words, or none if they tie.
pub fn deciding_difference(a: [Rank], b: [Rank]) -> Difference? {
  claim (result is none) == (agree(a, b, :letter) and agree(a, b, :accent) and agree(a, b, :case))
  claim if result is some(found) {
    (is_lower_at(a, b, found.level, found.at) or is_lower_at(b, a, found.level, found.at))
      and (found.level == :letter or agree(a, b, :letter))
      and (found.level != :case or agree(a, b, :accent))
  }

  if first_difference(a, b, :letter) is some(at) { return Difference { level: :letter, at } }
  if first_difference(a, b, :accent) is some(at) { return Difference { level: :accent, at } }
  if first_difference(a, b, :case) is some(at) { return Difference { level: :case, at } }
  none
}

pub fn precedes(a: [Rank], b: [Rank]) -> Bool {
  claim result == comes_before(a, b)

  deciding_difference(a, b) is some(difference) and difference.puts_first(a, b)
}

fn Difference.puts_first(self, a: [Rank], b: [Rank]) -> Bool {
  @at < b.size and (@at == a.size or a[@at].at_level(@level) < b[@at].at_level(@level))
}

// Where a piece sorts when marks decide. All letters are alike and lowest.
pub type MarkRank = u32

// The words' first `count` pieces have the same marks in the same places.
spec fn marks_agree_up_to(a: [MarkRank], b: [MarkRank], count: Int) -> Bool {
  0 <= count <= min(a.size, b.size) and every i in 0..count { a[i] == b[i] }
}

spec fn marks_agree(a: [MarkRank], b: [MarkRank]) -> Bool {
  a.size == b.size and marks_agree_up_to(a, b, a.size)
}

// The words' marks agree before `at`, and there `a` ends or has the lower piece.
pub spec fn marks_are_lower_at(a: [MarkRank], b: [MarkRank], at: Int) -> Bool {
  marks_agree_up_to(a, b, at) and at < b.size and (at == a.size or a[at] < b[at])
}

pub spec fn marks_are_lower(a: [MarkRank], b: [MarkRank]) -> Bool {
  any at in 0..b.size { marks_are_lower_at(a, b, at) }
}

// Returns the first piece at which the words' marks differ, or one of the words ends.
fn first_mark_difference(a: [MarkRank], b: [MarkRank]) -> Size? {
  claim (result is none) == marks_agree(a, b)
  claim if result is some(at) { marks_are_lower_at(a, b, at) or marks_are_lower_at(b, a, at) }

  shorter = min(a.size, b.size)
  for at in 0..shorter {
    if a[at] != b[at] { return at }
  }

  if a.size == b.size { none } else { shorter }
}

fn marks_put_first(a: [MarkRank], b: [MarkRank], at: Size) -> Bool {
  at < b.size and (at == a.size or a[at] < b[at])
}

// What a word sorts by. `letters` leaves out its marks. `marks` breaks ties, and has a rank for
// each of its pieces in turn. It's empty if no rule skips.
pub data SortKey { letters: List<Rank>, marks: List<MarkRank> }

pub spec fn tie(a: [Rank], b: [Rank]) -> Bool {
  agree(a, b, :letter) and agree(a, b, :accent) and agree(a, b, :case)
}

pub spec fn SortKey.comes_before(self, other: SortKey) -> Bool {
  opaque

  comes_before(@letters, other.letters)
    or (tie(@letters, other.letters) and marks_are_lower(@marks, other.marks))
}

// What orders two words. The place where marks decide counts marks as well as letters, from 0.
pub type Decision = by_letters(Difference) | by_marks(at: Size)

// This difference puts the word ahead of the other, and they have no stronger one.
pub spec fn SortKey.is_first_by(self, other: SortKey, decision: Decision) -> Bool {
  match decision {
    :by_letters(Difference { level, at }) => is_lower_at(@letters, other.letters, level, at)
      and level != :same
      and (level == :letter or agree(@letters, other.letters, :letter))
      and (level != :case or agree(@letters, other.letters, :accent))
    :by_marks(at) => tie(@letters, other.letters) and marks_are_lower_at(@marks, other.marks, at)
  }
}

// Returns none if the words tie.
pub fn SortKey.decision(self, other: SortKey) -> Decision? {
  claim (result is not none) == (@comes_before(other) or other.comes_before(self))
  claim if result is some(found) and not other.comes_before(self) { @is_first_by(other, found) }

  if deciding_difference(@letters, other.letters) is some(found) { return :by_letters(found) }
  :by_marks(try first_mark_difference(@marks, other.marks))
}

pub fn SortKey.precedes(self, other: SortKey) -> Bool {
  claim result == @comes_before(other)
  claim never panics
  claim terminates

  match @decision(other) {
    some(:by_letters(difference)) => difference.puts_first(@letters, other.letters)
    some(:by_marks(at)) => marks_put_first(@marks, other.marks, at)
    none => false
  }
}

// No accent or capital can bring a word ahead of one with an earlier letter, wherever that is.
pub proof fn letters_outrank_the_rest(a: [Rank], b: [Rank], at: Int) {
  require 0 <= at < min(a.size, b.size)
  require every i in 0..at { a[i].letter == b[i].letter }
  require a[at].letter < b[at].letter

  claim precedes(a, b) and not precedes(b, a)
}

// No capital can bring a word ahead of one with the same letters and an earlier accent.
pub proof fn accents_outrank_case(a: [Rank], b: [Rank], at: Int) {
  require 0 <= at < a.size, a.size == b.size
  require every i in 0..a.size { a[i].letter == b[i].letter }
  require every i in 0..at { a[i].accent == b[i].accent }
  require a[at].accent < b[at].accent

  claim precedes(a, b) and not precedes(b, a)
}

// No mark can bring a word ahead of one with an earlier letter, accent or case.
pub proof fn marks_only_break_ties(a: SortKey, b: SortKey) {
  require precedes(a.letters, b.letters)
  claim a.precedes(b) and not b.precedes(a)
}

// The order never goes in a circle, so every list can be sorted.
pub proof fn order_is_consistent(a: SortKey, b: SortKey, c: SortKey) {
  claim not (a.comes_before(b) and b.comes_before(a))
  claim if a.comes_before(c) { a.comes_before(b) or b.comes_before(c) }

  level_is_ordered(a.letters, b.letters, c.letters, :letter)
  level_is_ordered(a.letters, b.letters, c.letters, :accent)
  level_is_ordered(a.letters, b.letters, c.letters, :case)
  marks_are_ordered(a.marks, b.marks, c.marks)
}

proof fn level_is_ordered(a: [Rank], b: [Rank], c: [Rank], level: Level) {
  claim is_lower(a, b, level) or is_lower(b, a, level) or agree(a, b, level)
  claim is_lower(b, c, level) or is_lower(c, b, level) or agree(b, c, level)
  claim if is_lower(a, c, level) { is_lower(a, b, level) or is_lower(b, c, level) }
  claim if agree(a, c, level) { is_lower(b, a, level) == is_lower(b, c, level) }
  claim if agree(a, c, level) { is_lower(a, b, level) == is_lower(c, b, level) }
  claim if agree(a, c, level) { agree(a, b, level) == agree(b, c, level) }

  differ_or_agree(a, b, level, 0)
  differ_or_agree(b, c, level, 0)
}

proof fn differ_or_agree(a: [Rank], b: [Rank], level: Level, at: Int) {
  require agree_up_to(a, b, level, at)
  claim is_lower(a, b, level) or is_lower(b, a, level) or agree(a, b, level)
  decreases a.size - at

  if agree_up_to(a, b, level, at + 1) { differ_or_agree(a, b, level, at + 1) }
}

proof fn marks_are_ordered(a: [MarkRank], b: [MarkRank], c: [MarkRank]) {
  claim if marks_are_lower(a, c) { marks_are_lower(a, b) or marks_are_lower(b, c) }

  marks_differ_or_agree(a, b, 0)
}

proof fn marks_differ_or_agree(a: [MarkRank], b: [MarkRank], at: Int) {
  require marks_agree_up_to(a, b, at)
  claim marks_are_lower(a, b) or marks_are_lower(b, a) or marks_agree(a, b)
  decreases a.size - at

  if marks_agree_up_to(a, b, at + 1) { marks_differ_or_agree(a, b, at + 1) }
}
