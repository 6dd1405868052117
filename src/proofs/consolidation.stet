// Why the placing rules give the target. The letters that are kept start at the target's distances
// from each other. Each rule then settles one more letter at the right distance from all that are
// settled, and no later rule names it. It doesn't matter where the others are meanwhile.
part of consolidation

spec fn start_alike(source: Alphabet, target: Alphabet) -> Bool {
  source.entries.first()?.letter == target.entries.first()?.letter
}

spec fn is_shared(source: Alphabet, target: Alphabet, letter: Shared) -> Bool {
  0 <= letter.in_target < target.entries.size
    and 0 <= letter.in_source
    and letter.in_source == position(source.entries, target.entries[letter.in_target].letter)
}

// In both alphabets, `next` follows `last` by the same sign. That's = if `next` is just after an =.
spec fn is_link(source: Alphabet, target: Alphabet, last: Shared, next: Shared) -> Bool {
  apart = gap(target.entries, last.in_target, next.in_target)
  apart > 0
    and gap(source.entries, last.in_source, next.in_source) == apart
    and (target.entries[next.in_target].level != :same or apart == strength(:same))
}

spec fn is_chain(source: Alphabet, target: Alphabet, kept: [Shared]) -> Bool {
  (every letter in kept { is_shared(source, target, letter) })
    and (kept.size == 0 or target.entries.get(kept[0].in_target)?.level != Level.same)
    and every n in 1..kept.size { is_link(source, target, kept[n - 1], kept[n]) }
}

// The run of letters that need rules, between two that are kept.
spec fn run_start(kept: [Int], run: Int) -> Int { (kept.get(run - 1) else -1) + 1 }

spec fn can_all_stay(source: Alphabet, target: Alphabet, kept: [Int]) -> Bool {
  entries = target.entries
  (every at in kept {
    0 <= at < entries.size and has_letter(source.entries, entries[at].letter)
  })
    and (every j in 0..kept.size {
      every i in 0..j { kept[i] < kept[j] }
    })
    and (every i in kept {
      every j in kept {
        distance(source.entries, entries[i].letter, entries[j].letter)
          == distance(entries, entries[i].letter, entries[j].letter)
      }
    })
    and (every run, end in kept {
      every at in run_start(kept, run)..end {
        entries[end].level != :same or entries[at].level == :same
      }
    })
    and (kept.size > 0 or not start_alike(source, target))
}

proof fn chain_keeps_gaps(source: Alphabet, target: Alphabet, kept: [Shared], i: Int, j: Int) {
  require is_chain(source, target, kept), 0 <= i <= j < kept.size
  claim i == j or (kept[i].in_source < kept[j].in_source and kept[i].in_target < kept[j].in_target)
  claim gap(source.entries, kept[i].in_source, kept[j].in_source)
    == gap(target.entries, kept[i].in_target, kept[j].in_target)
  decreases j

  if i < j {
    chain_keeps_gaps(source, target, kept, i, j - 1)
    distances.gaps_join(source.entries, kept[i].in_source, kept[j - 1].in_source, kept[j].in_source)
    distances.gaps_join(target.entries, kept[i].in_target, kept[j - 1].in_target, kept[j].in_target)
  }
}

proof fn chain_can_stay(source: Alphabet, target: Alphabet, chain: [Shared]) {
  require is_chain(source, target, chain)
  require chain.size > 0 or not start_alike(source, target)
  claim can_all_stay(source, target, chain.map(letter => letter.in_target))

  entries = target.entries
  kept = chain.map(letter => letter.in_target)
  prove every j in 0..kept.size {
    every i in 0..j { kept[i] < kept[j] }
  }

  prove every i in 0..kept.size {
    every j in 0..kept.size {
      distance(source.entries, entries[kept[i]].letter, entries[kept[j]].letter)
        == distance(entries, entries[kept[i]].letter, entries[kept[j]].letter)
    }
  } by {
    chain_keeps_gaps(source, target, chain, min(i, j), max(i, j))
  }

  prove every run, end in kept {
    every at in run_start(kept, run)..end {
      entries[end].level != :same or entries[at].level == :same
    }
  } by {
    if run > 0 { distances.gaps_join(entries, kept[run - 1], at, end) }
  }
}

// The letters before `count` are settled, and so are those that are kept.
spec fn is_settled(target: Alphabet, kept: [Int], count: Int, at: Int) -> Bool {
  0 <= at < target.entries.size and (at < count or kept.has(at))
}

// The rules give the settled letters the distances that the target has between them.
spec fn settles(
  source: Alphabet,
  target: Alphabet,
  kept: [Int],
  rules: [Rule],
  count: Int,
) -> Bool {
  entries = target.entries
  can_apply(source.entries, rules)
    and rules.all_distinct(rule => rule.letter)
    and (every rule in rules { 0 <= position(entries, rule.letter) < count })
    and (every rule in rules { rule.side == :after or rule.level != :same })
    and (every i, entry in entries {
      if is_settled(target, kept, count, i) { is_defined(source.entries, rules, entry.letter) }
    })
    and every i, from in entries {
      every j, to in entries {
        if is_settled(target, kept, count, i) and is_settled(target, kept, count, j) {
          distance_by_rules(source.entries, rules, from.letter, to.letter)
            == distance(entries, from.letter, to.letter)
        }
      }
    }
}

// The rule puts the letter before the next that's kept, which is at `end`, if it's closer to that
// or is the very first. If none is kept, the very first goes before all of the source. Any other
// letter goes after the group before it.
spec fn is_rule_for(source: [Entry], entries: [Entry], end: Int, at: Int, rule: Rule) -> Bool {
  entry = entries.get(at) else return false
  if rule.letter != entry.letter { return false }
  to_next = gap(entries, at, end)
  if entries.get(end) is some(next) and (at == 0 or strength(entry.level) > to_next) {
    return rule.side == :before and rule.anchor == next.letter and strength(rule.level) == to_next
  }

  if rule.level != entry.level { return false }
  if at == 0 {
    return rule.side == :before and source.first()?.letter == rule.anchor
  }

  rule.side == :after and any anchor in 0..at {
    entries[anchor].letter == rule.anchor
      and every i in anchor + 1..at { rule.level.outranks(entries[i].level) }
  }
}

// The target itself obeys the rule, as far as the settled letters can tell.
proof fn target_obeys_rule(
  source: Alphabet,
  target: Alphabet,
  kept: [Int],
  rule: Rule,
  run: Int,
  at: Int,
  other: Int,
) {
  require can_all_stay(source, target, kept), 0 <= run <= kept.size
  require run_start(kept, run) <= at < (kept.get(run) else target.entries.size)
  require is_rule_for(
    source.entries,
    target.entries,
    kept.get(run) else target.entries.size,
    at,
    rule,
  )
  require is_settled(target, kept, at, other)
  claim other != at
  claim distance(target.entries, target.entries[other].letter, rule.letter)
    == distances.ruled_distance(
      rule,
      distance(target.entries, target.entries[other].letter, rule.anchor),
    )
  claim is_settled(target, kept, at, position(target.entries, rule.anchor))

  entries = target.entries
  end = kept.get(run) else entries.size
  anchor = position(entries, rule.anchor)
  if end <= other { distances.gaps_join(entries, at, end, other) }

  if rule.side == :before {
    distances.gaps_join(entries, other, at, end)
  } else {
    distances.gap_is_weaker(entries, anchor, at - 1, rule.level)
    distances.gaps_join(entries, other, anchor, at)
    distances.gaps_join(entries, anchor, other, at - 1)
    distances.gaps_join(entries, anchor, at, other)
  }
}

proof fn rule_settles_its_letter(
  source: Alphabet,
  target: Alphabet,
  kept: [Int],
  rules: [Rule],
  rule: Rule,
  run: Int,
  at: Int,
) {
  require can_all_stay(source, target, kept), 0 <= run <= kept.size
  require run_start(kept, run) <= at < (kept.get(run) else target.entries.size)
  require is_rule_for(
    source.entries,
    target.entries,
    kept.get(run) else target.entries.size,
    at,
    rule,
  )
  require settles(source, target, kept, rules, at)
  claim settles(source, target, kept, rules + [rule], at + 1)

  entries = target.entries
  more = rules + [rule]
  prove every i, from in entries {
    every j, to in entries {
      if is_settled(target, kept, at + 1, i) and is_settled(target, kept, at + 1, j) {
        distance_by_rules(source.entries, more, from.letter, to.letter)
          == distance(entries, from.letter, to.letter)
      }
    }
  } by {
    if i != at { target_obeys_rule(source, target, kept, rule, run, at, i) }
    if j != at { target_obeys_rule(source, target, kept, rule, run, at, j) }
  }
}

// The statements are these rules, and then a skip for each of these marks.
spec fn places_then_skips(statements: [Statement], rules: [Rule], marks: [Text]) -> Bool {
  statements.size == rules.size + marks.size and every at, statement in statements {
    match statement {
      :place(rule) => at < rules.size and rule == rules[at]
      :skip(skip) => at >= rules.size and skip.mark == marks[at - rules.size]
    }
  }
}

proof fn skips_apply_last(
  base: Alphabet,
  statements: [Statement],
  rules: [Rule],
  marks: [Text],
  a: Text,
) {
  require places_then_skips(statements, rules, marks)
  claim rule_files.placings(statements) == rules
  claim rule_files.is_letter_after(base.entries, statements, a)
    == (is_defined(base.entries, rules, a) and not marks.has(a))
  claim (rule_files.skipping_line(base.marks, statements, a) is not none)
    == (marks.has(a) or (base.marks.has(a) and not is_defined(base.entries, rules, a)))
  decreases statements.size

  if marks.size > 0 {
    skips_apply_last(base, statements[..statements.size - 1], rules, marks[..marks.size - 1], a)
  } else if rules.size > 0 {
    skips_apply_last(base, statements[..statements.size - 1], rules[..rules.size - 1], marks, a)
  }
}

proof fn base_accepts_statements(
  base: Alphabet,
  target: Alphabet,
  statements: [Statement],
  rules: [Rule],
  marks: [Text],
) {
  require places_then_skips(statements, rules, marks), can_apply(base.entries, rules)
  require every entry in target.entries { is_defined(base.entries, rules, entry.letter) }
  require every mark: Text { marks.has(mark) == target.marks.has(mark) }
  claim can_follow_statements(base.entries, statements)

  prove every at, statement in statements {
    rule_files.is_allowed_after(base.entries, statements[..at], statement)
  } by {
    if at < rules.size {
      skips_apply_last(base, statements[..at], rules[..at], [], rules[at].anchor)
    } else {
      // The target's first letter is never skipped, so no mark is the only letter.
      skips_apply_last(
        base,
        statements[..at],
        rules,
        marks[..at - rules.size],
        target.entries[0].letter,
      )
    }
  }
}

// This is `follows_statements`, except that it doesn't matter which line skipped a mark.
spec fn call_for(statements: [Statement], base: Alphabet, target: Alphabet) -> Bool {
  has_ruled_distances(target.entries, base.entries, rule_files.placings(statements))
    and every a: Text {
      has_letter(target.entries, a) == rule_files.is_letter_after(base.entries, statements, a)
        and target.marks.has(a) == (rule_files.skipping_line(base.marks, statements, a) is not none)
    }
}

proof fn statements_call_for_target(
  base: Alphabet,
  target: Alphabet,
  statements: [Statement],
  rules: [Rule],
  marks: [Text],
) {
  require places_then_skips(statements, rules, marks)
  require accounts_for(target, base), has_ruled_distances(target.entries, base.entries, rules)
  require every entry in target.entries { is_defined(base.entries, rules, entry.letter) }
  require every rule in rules { has_letter(target.entries, rule.letter) }
  require every mark: Text { marks.has(mark) == target.marks.has(mark) }
  claim call_for(statements, base, target) and rule_files.placings(statements) == rules

  skips_apply_last(base, statements, rules, marks, "")
  prove every a: Text {
    has_letter(target.entries, a) == rule_files.is_letter_after(base.entries, statements, a)
      and target.marks.has(a) == (rule_files.skipping_line(base.marks, statements, a) is not none)
  } by {
    skips_apply_last(base, statements, rules, marks, a)
  }
}

proof fn same_rules_sort_alike(one: Alphabet, other: Alphabet, base: Alphabet, rules: [Statement]) {
  require follows_statements(one, base, rules), call_for(rules, base, other)
  claim sort_alike(one, other)

  unchanged_alphabets_sort_alike(one, other, Set<Text>())
}

proof fn unchanged_alphabets_sort_alike(one: Alphabet, other: Alphabet, changed: Set<Text>) {
  require changed.is_empty(), agree_except(one.entries, other.entries, changed)
  require skip_alike_except(one.marks, other.marks, changed)
  claim sort_alike(one, other)

  prove every a: Text {
    every b: Text {
      sorts_before(one.entries, one.marks, a, b) == sorts_before(other.entries, other.marks, a, b)
    }
  } by {
    word_order.unchanged_words_sort_alike(one, other, changed, unicode.nfc(a), unicode.nfc(b))
  }
}
