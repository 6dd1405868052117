part of changes

proof fn unplaced_letters_keep_distance(base: [Entry], rules: [Rule], a: Str, b: Str) {
  require every rule in rules { rule.letter != a and rule.letter != b }
  claim distance_by_rules(base, rules, a, b) == distance(base, a, b)
  decreases rules.size

  if rules.size > 0 {
    unplaced_letters_keep_distance(base, rules[..rules.size - 1], a, b)
  }
}

proof fn unplaced_letters_agree(
  source: [Entry],
  target: [Entry],
  rules: [Rule],
  changed: Set<Text>,
) {
  require has_ruled_distances(target, source, rules)
  require every entry in target { is_defined(source, rules, entry.letter) }
  require every rule in rules { changed.has(rule.letter) }
  require every entry in source {
    has_letter(target, entry.letter) or changed.has(entry.letter)
  }

  claim agree_except(source, target, changed)

  prove every a: Text {
    every b: Text {
      if not changed.has(a) and not changed.has(b) {
        sorting_distance(source, a, b) == sorting_distance(target, a, b)
      }
    }
  } by {
    unplaced_letters_keep_distance(source, rules, a, b)
  }
}
