import ./helpers { placed_letters, small_with }
import ./model { Model, Step, small_base }

fn listed_letters(was: Alphabet, now: Alphabet) -> List<Text> {
  Changes(was, now).rules.map(rule => rule.letter)
}

fn skipped_by_one(earlier: Model, later: Model) -> List<Text> {
  (earlier.marks.keys() + later.marks.keys()).filter(
    mark => earlier.marks.has(mark) != later.marks.has(mark)
  )
}

test "the changed pieces are those that get a rule, are dropped, or just one proposal skips" (
  old_steps: List<Step>,
  new_steps: List<Step>,
) {
  (earlier, later) = (Model(old_steps), Model(new_steps))
  (source, target) = (small_with(earlier.rules), small_with(later.rules))
  placed = listed_letters(source, target)
  dropped = earlier.numbers.keys().filter(letter => not later.numbers.has(letter))
  expect Changes(source, target).pieces == Set.of(placed + dropped + skipped_by_one(earlier, later))
  expect Changes(target, target).pieces.is_empty()
}

// The steps are few, so that some of the base's letters are left alone.
type FewSteps = List<Step> where it.size <= 6

test "a letter that neither proposal places only counts as changed if just one skips it" (
  shared_steps: FewSteps,
  old_steps: FewSteps,
  new_steps: FewSteps,
) {
  (earlier, later) = (Model(shared_steps + old_steps), Model(shared_steps + new_steps))
  changed = Changes(small_with(earlier.rules), small_with(later.rules)).pieces
  placed = Set.of((shared_steps + old_steps + new_steps).map(step => copy step.letter.text))
  expect changed.difference(placed) == Set.of(skipped_by_one(earlier, later)).difference(placed)
}

// The amended file has other comments and layout, so no rule is on the same line in both.
fn expect_only_added_letters(old_steps: [Step], added_steps: [Step]) {
  (earlier, later) = (Model(old_steps), Model(old_steps + added_steps))
  amended = "# Amended.\n" + notation.write_rules(notation.parse_rules(later.rules))
  proposed = placed_letters(later.rules.trim_prefix(earlier.rules))
  for letter in listed_letters(small_with(earlier.rules), small_with(amended)) {
    expect proposed.any(other => other == letter or later.are_tied(letter, other))
  }
}

test "an amendment's list has only letters that it places, or their equals" (
  old_steps: List<Step>,
  added_steps: FewSteps,
) {
  expect_only_added_letters(old_steps, added_steps)
}

test "an amendment that repeats old rules lists only their letters, or their equals" (
  steps: List<(Step, Bool)>,
) {
  repeated = steps.filter(((_, is_repeated)) => is_repeated)
  expect_only_added_letters(steps.map(pair => pair.0), repeated.map(pair => pair.0))
}

test "no letter counts as changed when other rules give the same alphabet" (steps: List<Step>) {
  original = small_with(Model(steps).rules)
  rebuilt = small_with(consolidation.consolidate(Alphabet.parse(small_base), original))
  expect Changes(original, rebuilt).pieces.is_empty()
  expect Changes(rebuilt, original).pieces.is_empty()
}
