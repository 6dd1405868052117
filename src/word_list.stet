// Reads and sorts a word list. It has an entry on each line: a headword, and perhaps a tab and a
// gloss.
part proofs/word_list

import unicode
import ./collator { Collator, Word }
import ./line_breaks { is_line_break }
import ./word_order { sorts_before }

pub type WordList {
  pub readonly lines: List<Str>,      // those that aren't blank, without their line endings
  pub readonly first_cut_line: Int?,  // the number of the first whose gloss may have been cut
}

// The text may have any kind of line ending.
pub fn WordList.new(text: Str) -> WordList {
  // A file's byte-order mark is gone by now, but a list may have been given one twice.
  all_lines = split_lines(text.trim_prefix("\u{feff}"))
  WordList {
    lines: all_lines.filter(line => not line.is_blank()),
    first_cut_line: all_lines.find_where(may_be_cut).map(at => at + 1),
  }
}

// Returns the number of the line that a list's text ends on.
pub fn last_line_number(text: Str) -> Int { split_lines(text).size }

// Any line break ends a headword's line, but only LF or CR ends a gloss. A spreadsheet may write
// one of the others for a break inside a cell. What follows the last break is a line, even if it's
// empty.
fn split_lines(text: Str) -> List<Str> {
  var lines = List<Str>(), start = 0, is_in_gloss = false
  for (at, c) in unicode.char_indices(text) {
    if at < start { continue }  // This is the LF of a CR LF.
    ends_line = if is_in_gloss { c is '\n' | '\r' } else { is_line_break(c) }
    if ends_line {
      lines.push(text[start..at])
      start = at + if text[at..].starts_with("\r\n") { 2 } else { c.utf8_size() }
    }

    is_in_gloss = not ends_line and (is_in_gloss or c == '\t')
  }

  lines.push(text[start..])
  lines
}

// A spreadsheet puts a cell that holds a newline in quotes, and doubles any quotes inside it.
fn may_be_cut(line: Str) -> Bool {
  gloss = line.cut('\t').1 else return false
  gloss.split('\t').any(column => column.starts_with(`"`) and column.count(`"`) % 2 == 1)
}

pub fn headword(line: Str) -> Str {
  claim line.starts_with(result) and not result.has('\t')
  claim result == line or line.get(result.size) == '\t'

  line.cut('\t').0
}

pub fn WordList.headwords(self) -> List<Str> {
  claim result.size == @lines.size and every at, line in @lines { result[at] == headword(line) }

  @lines.map(line => headword(line))
}

// Returns the whole lines, in the order of their headwords.
pub fn WordList.sorted(self, collator: Collator) -> List<Str> {
  from self

  // No gloss is lost, changed or given to another headword.
  claim is_permutation(result, @lines)

  // Each line goes where its headword would in a list with no glosses, even if there's a tie.
  claim every place, word in collator.sort(@headwords()) { result[place] == @lines[word.position] }

  // A reader who looks only at the headwords never finds one out of order.
  claim every j in 0..result.size {
    every i in 0..j {
      not sorts_before(collator.entries, collator.marks, headword(result[j]), headword(result[i]))
    }
  }

  spellings = @headwords()
  order = collator.sort(spellings)
  proof each_line_is_taken_once(order, @lines)
  order.map(word => @lines[word.position])
}
