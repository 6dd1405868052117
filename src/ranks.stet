// Compares two words, given as the ranks of their letters.
import ./notation { Level }

// Where a letter sorts: among the letters, among that letter's accents, and among that accent's
// cases.
pub data Rank { letter: u32, accent: u32 = 0, case: u32 = 0 }

pub fn Rank.at_level(self, level: Level) -> u32 {
  match level {
    :letter => @letter
    :accent => @accent
    :case => @case
    :same => 0
  }
}

// `at` counts letters from 0. If one word is the start of the other, it's the shorter one's size.
pub data Difference { level: Level, at: Size }

// Returns where the words first differ at this level.
pub fn first_difference(a: [Rank], b: [Rank], level: Level) -> Size? {
  shorter = min(a.size, b.size)
  for at in 0..shorter {
    if a[at].at_level(level) != b[at].at_level(level) { return at }
  }

  if a.size == b.size { none } else { shorter }
}

// Returns the difference that orders the words, or none if they tie.
pub fn deciding_difference(a: [Rank], b: [Rank]) -> Difference? {
  if first_difference(a, b, :letter) is some(at) { return Difference { level: :letter, at } }
  if first_difference(a, b, :accent) is some(at) { return Difference { level: :accent, at } }
  if first_difference(a, b, :case) is some(at) { return Difference { level: :case, at } }
  none
}

pub fn precedes(a: [Rank], b: [Rank]) -> Bool {
  Difference { level, at } = deciding_difference(a, b) else return false
  at < b.size and (at == a.size or a[at].at_level(level) < b[at].at_level(level))
}
