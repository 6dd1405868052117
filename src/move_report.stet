// Shows what changes between two proposals, in the alphabet and in a list of words.
import ./changes { Changes }
import ./columns
import ./moves { Comparison, Placed }
import ./notation { Statement, printable, written_list }
import ./proposal { Proposal }
import ./reading { Reading, short_reason }

pub fn describe_moves(was: Proposal, now: Proposal, spellings: [Str], lists_shifts: Bool) -> Text {
  Comparison { changes, words } = moves.compare(was, now, spellings)
  var rows: List<List<Text>> = [["word", "old", "new", "now", "because", "was"]]
  var moved = 0, shifted = 0

  // Any number of rows may name one long entry, so each word that's named is read only once.
  var named = Map<Int, Readings>()
  for place, word in words {
    match word.change {
      :now_after(at) | :now_before(at) => {
        moved += 1
        passed = named.get_or_insert_by(at, () => Readings(was, now, words[at].spelling))
        mover = Readings(was, now, word.spelling)
        name = shortened(words[at].spelling)
        change_cells = if at < place {
          ["after {name}"] + reasons(passed, mover)
        } else {
          ["before {name}"] + reasons(mover, passed)
        }

        rows.push(place_cells(word, place) + change_cells)
      }
      :stays => {
        // A word names one of the two nearest that stay, so the earlier ones are done with.
        named.retain((at, _) => at >= place)
        if word.old_place == place { continue }
        shifted += 1
        if lists_shifts { rows.push(place_cells(word, place) + ["shifts"]) }
      }
    }
  }

  listing = if moved == 0 { "" } else { "\n" + columns.format(rows, [:left, :right, :right]) }
  "{describe_changes(changes)}\n{summary(moved, shifted, words.size)}\n{listing}"
}

fn place_cells(word: Placed, place: Int) -> List<Text> {
  [printable(word.spelling), "{word.old_place + 1}", "{place + 1}"]
}

// A word as the old and the new rules read it.
data Readings { was: Reading, now: Reading }

fn Readings.new(was: Proposal, now: Proposal, spelling: Str) -> Readings {
  Readings { was: Reading(was.collator, spelling), now: Reading(now.collator, spelling) }
}

// Says why `first` is now ahead of `second`, and why it was behind.
fn reasons(first: Readings, second: Readings) -> List<Text> {
  [short_reason(first.now, second.now), short_reason(second.was, first.was)]
}

const max_name_characters = 60

// Any number of rows may name the same entry, so they give only the start of a long one.
fn shortened(spelling: Str) -> Text {
  start = spelling.first_chars(max_name_characters)
  printable(start) + if start.size < spelling.size { "…" } else { "" }
}

fn summary(moved: Int, shifted: Int, total: Int) -> Text {
  moving = "{moved.with_commas()} of {total.with_noun("word", "words")} {verb("move", moved)}"
  if shifted == 0 { return "{moving}." }
  "{moving}, and {shifted.with_commas()} more only {verb("shift", shifted)} to make room."
}

fn verb(plural: Str, count: Int) -> Text {
  if count == 1 { "{plural}s" } else { plural }
}

fn describe_changes(changes: Changes) -> Text {
  rules = notation.write_rules(changes.rules.map(rule => Statement.place(rule)))
  var text = ""
  if not rules.is_empty() { text.add("Letters that the new rules place differently:\n") }
  for line in rules.lines() { text.add("  {line}\n") }

  text.add(line_if_any("Letters that only the old rules have", changes.dropped_letters))
  text.add(line_if_any("Newly skipped", changes.newly_skipped))
  text.add(line_if_any("No longer skipped", changes.no_longer_skipped))
  if text.is_empty() { "Both sets of rules give the same alphabet.\n" } else { text }
}

fn line_if_any(label: Str, letters: [Text]) -> Text {
  if letters.is_empty() { "" } else { "{label}: {written_list(letters)}\n" }
}
