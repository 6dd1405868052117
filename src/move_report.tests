import ./model { Model, Step, short_words, small_base }

fn applied(model: Model) -> Alphabet {
  Alphabet.parse(small_base).with_rules(notation.parse_rules(model.rules))
}

// Says why `first` is ahead of `second` now, and why it was behind before.
fn reasons(earlier: Model, later: Model, first: Str, second: Str) -> List<Text> {
  [later.reason(first, second)?.1 else "a tie", earlier.reason(second, first)?.1 else "a tie"]
}

test "each word that moves is listed, with the model's places and reasons" (
  old_steps: List<Step>,
  new_steps: List<Step>,
  lists_shifts: Bool,
) {
  (earlier, later) = (Model(old_steps), Model(new_steps))
  words = Set.of(short_words()).keys()
  spellings = words.map(word => word[..])
  (old_order, new_order) = (earlier.sorted(words), later.sorted(words))
  var rows: List<List<Text>> = [["word", "old", "new", "now", "because", "was"]], moved = 0
  for word in moves.compare(applied(earlier), applied(later), spellings) {
    was = old_order.find(word.spelling) else panic("it's in the list")
    now = new_order.find(word.spelling) else panic("it's in the list")
    cells: List<Text> = [word.spelling, "{was + 1}", "{now + 1}"]
    if word.change is not :stays { moved += 1 }
    match word.change {
      :stays => if lists_shifts and was != now { rows.push(cells + ["shifts"]) }
      :now_after(other) =>
        rows.push(cells + ["after {other}"] + reasons(earlier, later, other, word.spelling))
      :now_before(other) =>
        rows.push(cells + ["before {other}"] + reasons(earlier, later, word.spelling, other))
    }
  }

  report = describe_moves(applied(earlier), applied(later), spellings, lists_shifts)
  if old_order == new_order {
    expect report.ends_with("\n0 of {words.size} words move.\n")
  } else {
    expect report.contains("\n{moved} of {words.size} words move")
    expect report.ends_with(".\n\n" + unicode.format_table(rows, [:left, :right, :right]))
  }
}
