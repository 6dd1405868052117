import unicode
import ./alphabet { Alphabet }
import ./helpers { latin_with, small_with }
import ./model { Model, Step, short_words }
import ./word_report

fn changes_between(old_rules: Str, new_rules: Str) -> Text {
  describe_changes(Changes(latin_with(old_rules), latin_with(new_rules)))
    .trim_prefix("Letters that the new rules place differently:")
    .trim()
}

test "the letter that moves is listed, and not the base letter that it passes" {
  expect changes_between("&a < á <<< Á", "&b < á <<< Á") == "&b < á <<< Á"
  expect changes_between("&n < nj <<< Nj <<< NJ", "&o < nj <<< Nj <<< NJ")
    == "&o < nj <<< Nj <<< NJ"
  expect changes_between("", "&b < a <<< A") == "&b < a <<< A"
  expect changes_between("&b < a <<< A", "") == "&9 < a <<< A"
}

test "a letter isn't listed when both proposals have the same rule for it" {
  expect changes_between("&d < đ <<< Đ &d < dž <<< Dž <<< DŽ", "&d < đ <<< Đ &đ < dž <<< Dž <<< DŽ")
    == "&đ < dž <<< Dž <<< DŽ"
  expect changes_between("&c < č <<< Č", "&c < č <<< Č &č < c <<< C") == "&č < c <<< C"
}

test "one rule that's moved past several others changes only its own letter" {
  (first, last) = ("&z < å &z < ø &z < æ &z < ž", "&z < ø &z < æ &z < ž &z < å")
  expect changes_between(first, last) == "&z < å"
  expect changes_between(last, first) == "&ø < å"
}

test "an amendment may go on with the old rules' last chain or list" {
  expect changes_between("&n < nj < ŋ", "&n < nj < ŋ < nj") == "&ŋ < nj"
  expect changes_between("&n < nj < ŋ [skip ʹ]", "&n < nj < ŋ [skip ʹ ʼ] &ŋ < nj")
    == "&ŋ < nj\nNewly skipped: ʼ"
}

test "a letter that an amendment leaves alone is listed if it comes to follow a new equal" {
  expect changes_between("&y < ä = æ", "&y < ä = æ &ä = ø &z < ä") == "&y < ø = æ\n  &z < ä"
}

test "a tie that's written the other way round is listed, as README.md warns" {
  expect changes_between("&z < ä = æ", "&z < æ = ä") == "&æ = ä"
}

test "an accent that goes before its letter is listed, and the letter isn't" {
  expect changes_between("&s < š <<< Š", "&[before 2]s << š <<< Š") == "&[before 2]s << š <<< Š"
}

test "changed marks follow the lines on letters" {
  expect changes_between("&z < ž < ʹ [skip ʼ '!' '.']", "&a < á [skip ʹ '.' '-']") == """
    &a < á
    Letters that only the old rules have: ž
    Newly skipped: \\- ʹ
    No longer skipped: \\! ʼ
    """
  expect changes_between("[skip '-']", "") == "&' ' < \\-\nNo longer skipped: \\-"
}

test "two alphabets are only the same if their marks are" {
  expect changes_between("", "[skip ʹ]") == "Newly skipped: ʹ"
  expect changes_between("[skip ʹ]", "") == "No longer skipped: ʹ"
  expect changes_between("[skip ʹ '-']", "[skip '-']\n[skip ʹ]")
    == "Both sets of rules give the same alphabet."
}

// Every word is listed, as long as some start with a and the rest with b.
fn report_of_moving_a(spellings: [Str]) -> Text {
  describe_moves(Proposal(Alphabet.latin()), Proposal(latin_with("&z < a")), spellings, true)
}

test "one very long entry doesn't widen the other rows" {
  report = report_of_moving_a(["a", "a".repeat(10_000), "b"])
  expect report.lines()[7] == "a       1    2  after b  b < a    a < b"
  expect report.lines()[8] == "{"a".repeat(10_000)}  2  3  after b  b < a  a < b"
}

test "a row names at most 60 characters of the word that it passed" {
  name = "b" + "č".repeat(59)
  expect report_of_moving_a(["a", name]).contains(" after {name} ")
  expect report_of_moving_a(["a", name + "č"]).contains(" after {name}… ")
}

// The long entry may move, shift, or be the one that all the others pass.
test "an entry's length adds to the report only once" (starts_with_a: List<Bool>) {
  long = each("a", "b") + each("z", "\u{30c}").repeat(5_000)
  words = starts_with_a.map(is_a => if is_a { "a" } else { "b" }) + ["a", "b", long]
  expect report_of_moving_a(words).size <= long.size + 200 * words.size
}

test "the table loses no character of a spelling" {
  expect report_of_moving_a(["a\u{200e}b", "b\tc"]).lines()[6..]
    == [`b\u0009c    2    1  shifts`, `a\u200Eb    1    2  after b\u0009c  b < a    a < b`]
}

test "both reports give each character of a spelling, or else its code" (drawn: Char) {
  c = each(drawn, '\u{1b}', '\u{61c}', '\u{200f}', '\u{202e}')
  code = Int(c).hex(if Int(c) > 0xffff { 8 } else { 4 }).upper_ascii()
  shown = if not c.is_unsafe_to_print() {
    "{c}"
  } else if code.size == 4 {
    `\u` + code
  } else {
    `\U` + code
  }

  (a, b) = ("a-{c}-", "b-{c}-")

  // If c is a, both words have the changed letter. The one that's listed twice then stays.
  moved_row = report_of_moving_a([a, b, b]).lines()[8]
  expect moved_row.starts_with("a-{shown}- ") and moved_row.contains(" after b-{shown}- ")
  lines = word_report.explain_order(Alphabet.latin(), a, b).lines()
  expect lines[0] == "a-{shown}- comes before b-{shown}-."
  expect lines[2].starts_with("  a-{shown}-:") and lines[3].starts_with("  b-{shown}-:")
}

// Says why `first` is ahead of `second` now, and why it was behind before.
fn models_reasons(earlier: Model, later: Model, first: Str, second: Str) -> List<Text> {
  [later.reason(first, second)?.1 else "a tie", earlier.reason(second, first)?.1 else "a tie"]
}

test "each word that moves is listed, with the model's places and reasons" (
  old_steps: List<Step>,
  new_steps: List<Step>,
  lists_shifts: Bool,
) {
  (earlier, later) = (Model(old_steps), Model(new_steps))
  old_proposal = Proposal(small_with(earlier.rules))
  new_proposal = Proposal(small_with(later.rules))
  words = Set.of(short_words()).keys()
  spellings = words.map(word => word[..])
  (old_order, new_order) = (earlier.sorted(words), later.sorted(words))
  var rows: List<List<Text>> = [["word", "old", "new", "now", "because", "was"]], moved = 0
  for word in moves.compare(old_proposal, new_proposal, spellings).words {
    was = old_order.find(word.spelling) else panic("it's in the list")
    now = new_order.find(word.spelling) else panic("it's in the list")
    cells: List<Text> = [word.spelling, "{was + 1}", "{now + 1}"]
    if word.change is not :stays { moved += 1 }
    match word.change {
      :stays => if lists_shifts and was != now { rows.push(cells + ["shifts"]) }
      :now_after(at) => {
        other = new_order[at]
        rows.push(cells + ["after {other}"] + models_reasons(earlier, later, other, word.spelling))
      }
      :now_before(at) => {
        other = new_order[at]
        rows.push(cells + ["before {other}"] + models_reasons(earlier, later, word.spelling, other))
      }
    }
  }

  report = describe_moves(old_proposal, new_proposal, spellings, lists_shifts)
  if old_order == new_order {
    expect report.ends_with("\n0 of {words.size} words move.\n")
  } else {
    expect report.contains("\n{moved} of {words.size} words move")
    expect report.ends_with(".\n\n" + unicode.format_table(rows, [:left, :right, :right]))
  }
}
