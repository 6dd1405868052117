// Shows what changes between two proposals, in the alphabet and in a list of words.
import ./alphabet { Alphabet }
import ./collator { Collator }
import ./columns
import ./consolidation
import ./moves { Placed }
import ./notation { printable, written_list }
import ./word_report { short_reason }

pub fn describe_moves(
  old_alphabet: Alphabet,
  new_alphabet: Alphabet,
  spellings: [Str],
  lists_shifts: Bool,
) -> Text {
  words = moves.compare(old_alphabet, new_alphabet, spellings)
  (old_collator, new_collator) = (Collator(old_alphabet), Collator(new_alphabet))
  var rows: List<List<Text>> = [["word", "old", "new", "now", "because", "was"]]
  var moved = 0, shifted = 0
  for place, word in words {
    if word.change is not :stays {
      moved += 1
    } else if word.old_place != place {
      shifted += 1
      if not lists_shifts { continue }
    } else {
      continue
    }

    cells: List<Text> = [printable(word.spelling), "{word.old_place + 1}", "{place + 1}"]
    rows.push(cells + change_cells(old_collator, new_collator, word))
  }

  listing = if moved == 0 { "" } else { "\n" + columns.format(rows, [:left, :right, :right]) }
  "{alphabet_changes(old_alphabet, new_alphabet)}\n{summary(moved, shifted, words.size)}\n{listing}"
}

fn change_cells(old_collator: Collator, new_collator: Collator, word: Placed) -> List<Text> {
  (passing, now_first, now_second) = match word.change {
    :stays => return ["shifts"]
    :now_after(other) => ("after {shortened(other)}", other, word.spelling)
    :now_before(other) => ("before {shortened(other)}", word.spelling, other)
  }

  [
    passing,
    short_reason(new_collator, now_first, now_second),
    short_reason(old_collator, now_second, now_first),
  ]
}

const max_name_characters = 60

// Any number of rows may name the same entry, so they give only the start of a long one.
fn shortened(spelling: Str) -> Text {
  start = spelling.first_chars(max_name_characters)
  printable(start) + if start.size < spelling.size { "…" } else { "" }
}

fn summary(moved: Int, shifted: Int, total: Int) -> Text {
  moving = "{moved.with_commas()} of {total.with_noun("word", "words")} {verb("move", moved)}"
  if shifted == 0 { return "{moving}." }
  "{moving}, and {shifted.with_commas()} more only {verb("shift", shifted)} to make room."
}

fn verb(plural: Str, count: Int) -> Text {
  if count == 1 { "{plural}s" } else { plural }
}

fn alphabet_changes(old_alphabet: Alphabet, new_alphabet: Alphabet) -> Text {
  rules = consolidation.changes(old_alphabet, new_alphabet)
  var text = ""
  if not rules.is_empty() { text.add("Letters that the new rules place differently:\n") }
  for line in rules.lines() { text.add("  {line}\n") }

  dropped =
    old_alphabet.letters_not_in(new_alphabet).filter(letter => not new_alphabet.marks.has(letter))
  text.add(line_if_any("Letters that only the old rules have", dropped))
  text.add(line_if_any("Newly skipped", new_alphabet.marks_not_in(old_alphabet)))
  text.add(line_if_any("No longer skipped", old_alphabet.marks_not_in(new_alphabet)))
  if text.is_empty() { "Both sets of rules give the same alphabet.\n" } else { text }
}

fn line_if_any(label: Str, letters: [Text]) -> Text {
  if letters.is_empty() { "" } else { "{label}: {written_list(letters)}\n" }
}
