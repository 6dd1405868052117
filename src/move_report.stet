// Shows what changes between two proposals, in the alphabet and in a list of words.
import ./changes { Changes }
import ./columns
import ./escapes { printable }
import ./moves { Comparison, Placed }
import ./notation { Statement, written_list }
import ./proposal { Proposal }
import ./reading { Reading, short_reason }

pub fn describe_moves(was: Proposal, now: Proposal, spellings: [Str], lists_shifts: Bool) -> Text {
  Comparison { changes, words } = moves.compare(was, now, spellings)
  counts = Counts(words)
  listing = if counts.moved == 0 { "" } else { "\n" + move_table(was, now, words, lists_shifts) }
  "{describe_changes(changes)}\n{counts.summary()}\n{listing}"
}

fn describe_changes(changes: Changes) -> Text {
  rules = notation.write_rules(changes.rules.map(rule => Statement.place(rule)))
  var text = ""
  if not rules.is_empty() { text.add("Letters that the new rules place differently:\n") }
  for line in rules.lines() { text.add("  {line}\n") }

  text.add(line_if_any("Letters that only the old rules have", changes.dropped_letters))
  text.add(line_if_any("Newly skipped", changes.newly_skipped))
  text.add(line_if_any("No longer skipped", changes.no_longer_skipped))
  if text.is_empty() { "Both sets of rules give the same alphabet.\n" } else { text }
}

fn line_if_any(label: Str, pieces: [Text]) -> Text {
  if pieces.is_empty() { "" } else { "{label}: {written_list(pieces)}\n" }
}

data Counts { moved: Int, shifted: Int, total: Int }

fn Counts.new(words: [Placed]) -> Counts {
  var moved = 0, shifted = 0
  for place, word in words {
    if word.change is not :stays { moved += 1 }
    if only_shifts(word, place) { shifted += 1 }
  }

  Counts { moved, shifted, total: words.size }
}

fn only_shifts(word: Placed, place: Int) -> Bool {
  word.change is :stays and word.old_place != place
}

fn Counts.summary(self) -> Text {
  moving = "{@moved.with_commas()} of {@total.with_noun("word", "words")} {verb("move", @moved)}"
  if @shifted == 0 { return "{moving}." }
  "{moving}, and {@shifted.with_commas()} more only {verb("shift", @shifted)} to make room."
}

fn verb(plural: Str, count: Int) -> Text {
  if count == 1 { "{plural}s" } else { plural }
}

fn move_table(was: Proposal, now: Proposal, words: [Placed], lists_shifts: Bool) -> Text {
  var rows: List<List<Text>> = [["word", "old", "new", "now", "because", "was"]]
  var passed = PassedWords { was, now, words }
  for place, word in words {
    change_cells: List<Text> = match word.change {
      :now_after(at) => ["after {shortened(words[at].spelling)}"]
        + reasons(passed.readings(at), Readings(was, now, word.spelling))
      :now_before(at) => ["before {shortened(words[at].spelling)}"]
        + reasons(Readings(was, now, word.spelling), passed.readings(at))
      :stays if lists_shifts and only_shifts(word, place) => ["shifts"]
      :stays => continue
    }

    rows.push(place_cells(word, place) + change_cells)
  }

  columns.format(rows, [:left, :right, :right])
}

fn place_cells(word: Placed, place: Int) -> List<Text> {
  [printable(word.spelling), "{word.old_place + 1}", "{place + 1}"]
}

// A word as the old and the new rules read it.
data Readings { was: Reading, now: Reading }

fn Readings.new(was: Proposal, now: Proposal, spelling: Str) -> Readings {
  Readings { was: Reading(was.collator, spelling), now: Reading(now.collator, spelling) }
}

// Any number of rows may name one long entry, so each word that's passed is read only once.
type PassedWords {
  was: read Proposal,
  now: read Proposal,
  words: [Placed],
  by_place: Map<Int, Readings> = Map(),
}

fn PassedWords.readings(edit self, place: Int) -> edit Readings {
  // A row names one of the two nearest words that stay, so the earliest of three is done with.
  if @by_place.size == 2 and not @by_place.has(place) {
    @by_place.swap_remove(@by_place.keys().min() else panic("it has two places"))
  }

  @by_place.get_or_insert_by(place, () => Readings(@was, @now, @words[place].spelling))
}

// Says why `first` is now ahead of `second`, and why it was behind.
fn reasons(first: Readings, second: Readings) -> List<Text> {
  [short_reason(first.now, second.now), short_reason(second.was, first.was)]
}

const max_name_characters = 60

// Any number of rows may name the same entry, so they give only the start of a long one.
fn shortened(spelling: Str) -> Text {
  start = spelling.first_chars(max_name_characters)
  printable(start) + if start.size < spelling.size { "…" } else { "" }
}
