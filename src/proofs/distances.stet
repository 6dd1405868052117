part of distances

pub proof fn gaps_join(entries: [Entry], from: Int, middle: Int, to: Int) {
  claim if 0 <= from <= middle <= to < entries.size {
    gap(entries, from, to) == max(gap(entries, from, middle), gap(entries, middle, to))
  }
}

pub proof fn gap_is_weaker(entries: [Entry], from: Int, to: Int, level: Level) {
  require 0 <= from <= to < entries.size
  require every i in from + 1..=to { level.outranks(entries[i].level) }
  claim gap(entries, from, to) < strength(level)
}

// `longer` has one more letter, at `at`. The stronger of the signs beside it is the one it
// replaced.
pub spec fn has_one_more(shorter: [Entry], longer: [Entry], at: Int) -> Bool {
  0 <= at <= shorter.size
    and longer.size == shorter.size + 1
    and (every i in 0..at {
      longer[i].letter == shorter[i].letter and longer[i].level == shorter[i].level
    })
    and (every i in at..shorter.size { longer[i + 1].letter == shorter[i].letter })
    and (every i in at + 1..shorter.size { longer[i + 1].level == shorter[i].level })
    and (at == shorter.size
      or strength(shorter[at].level)
        == max(strength(longer[at].level), strength(longer[at + 1].level)))
}

spec fn shifted(index: Int, at: Int) -> Int {
  if index < at { index } else { index + 1 }
}

proof fn one_more_keeps_gap(shorter: [Entry], longer: [Entry], at: Int, from: Int, to: Int) {
  require has_one_more(shorter, longer, at), 0 <= from < shorter.size, 0 <= to < shorter.size
  claim gap(longer, shifted(from, at), shifted(to, at)) == gap(shorter, from, to)
  decreases to

  if from < to { one_more_keeps_gap(shorter, longer, at, from, to - 1) }
}

pub proof fn one_more_keeps_others(shorter: [Entry], longer: [Entry], at: Int) {
  require has_one_more(shorter, longer, at)
  claim keeps_others(shorter, longer, longer[at].letter)
  claim keeps_others(longer, shorter, longer[at].letter)

  letter = longer[at].letter
  prove every a: Text {
    if a != letter { has_letter(longer, a) == has_letter(shorter, a) }
  }

  prove every a: Text {
    every b: Text {
      if has_letter(shorter, a) and has_letter(shorter, b) and a != letter and b != letter {
        distance(longer, a, b) == distance(shorter, a, b)
      }
    }
  } by {
    one_more_keeps_gap(shorter, longer, at, position(shorter, a), position(shorter, b))
  }
}

pub proof fn placed_after_group(entries: [Entry], anchor_at: Int, at: Int, rule: Rule) {
  require has_no_repeats(entries), 0 <= anchor_at < at < entries.size, rule.side == :after
  require entries[anchor_at].letter == rule.anchor
  require entries[at].letter == rule.letter, entries[at].level == rule.level
  require every i in anchor_at + 1..at { rule.level.outranks(entries[i].level) }
  require at + 1 == entries.size or not rule.level.outranks(entries[at + 1].level)
  claim is_placed(entries, rule)

  gap_is_weaker(entries, anchor_at, at - 1, rule.level)
  prove every other: Text {
    if has_letter(entries, other) and other != rule.letter {
      distance(entries, other, rule.letter)
        == ruled_distance(rule, distance(entries, other, rule.anchor))
    }
  } by {
    i = position(entries, other)
    if i <= anchor_at {
      gaps_join(entries, i, anchor_at, at)
    } else if i < at {
      gaps_join(entries, anchor_at, i, at - 1)
    } else {
      gaps_join(entries, anchor_at, at, i)
      gaps_join(entries, at, at + 1, i)
    }
  }
}

pub proof fn placed_before_group(entries: [Entry], anchor_at: Int, at: Int, rule: Rule) {
  require has_no_repeats(entries), 0 <= at < anchor_at < entries.size, rule.side == :before
  require entries[anchor_at].letter == rule.anchor
  require entries[at].letter == rule.letter, entries[at + 1].level == rule.level
  require every i in at + 2..=anchor_at { rule.level.outranks(entries[i].level) }
  require not rule.level.outranks(entries[at].level)
  claim is_placed(entries, rule)

  gap_is_weaker(entries, at + 1, anchor_at, rule.level)
  gaps_join(entries, at, at + 1, anchor_at)
  prove every other: Text {
    if has_letter(entries, other) and other != rule.letter {
      distance(entries, other, rule.letter)
        == ruled_distance(rule, distance(entries, other, rule.anchor))
    }
  } by {
    i = position(entries, other)
    if i >= anchor_at {
      gaps_join(entries, at, anchor_at, i)
    } else if i > at {
      gaps_join(entries, at + 1, i, anchor_at)
      gaps_join(entries, at, at + 1, i)
    } else {
      gaps_join(entries, i, at, anchor_at)
    }
  }
}
