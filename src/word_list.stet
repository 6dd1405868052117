// A word list has an entry on each line: a headword, and perhaps a tab and a gloss.
part proofs/word_list

import ./collator { Collator, Word }
import ./line_breaks { is_line_break }
import ./word_order { sorts_before }

// Any line break ends a headword's line, but only LF or CR ends a gloss. A spreadsheet may write
// one of the others for a break inside a cell.
pub fn with_lf_endings(text: Str) -> Text {
  var lines = "", is_in_gloss = false
  for c in text.replace("\r\n", "\n").chars {
    ends_line = if is_in_gloss { c is '\n' | '\r' } else { is_line_break(c) }
    lines.push_char(if ends_line { '\n' } else { c })
    is_in_gloss = not ends_line and (is_in_gloss or c == '\t')
  }

  lines
}

pub fn entry_lines(text: Str) -> List<Str> { text.lines().filter(line => not line.is_blank()) }

// Returns the number of the first line whose gloss may have been cut, counting blank lines too.
pub fn first_cut_line(text: Str) -> Int? { text.lines().find_where(may_be_cut).map(at => at + 1) }

// A spreadsheet puts a cell that holds a newline in quotes, and doubles any quotes inside it.
fn may_be_cut(line: Str) -> Bool {
  gloss = line.cut('\t').1 else return false
  gloss.split('\t').any(column => column.starts_with(`"`) and column.count(`"`) % 2 == 1)
}

pub fn headword(line: Str) -> Str {
  claim line.starts_with(result) and not result.has('\t')
  claim result == line or line.get(result.size) == '\t'

  line.cut('\t').0
}

pub fn headwords(lines: [Str]) -> List<Str> {
  claim result.size == lines.size and every at, line in lines { result[at] == headword(line) }
  claim if lines.all(line => not line.has('\t')) { result == lines }

  lines.map(line => headword(line))
}

// Returns the whole lines, in the order of their headwords.
pub fn sort(collator: Collator, lines: [Str]) -> List<Str> {
  from lines

  // No gloss is lost, changed or given to another headword.
  claim is_permutation(result, lines)

  // Each line goes where its headword would in a list with no glosses, even if there's a tie.
  claim every place, word in collator.sort(headwords(lines)) {
    result[place] == lines[word.position]
  }

  // A reader who looks only at the headwords never finds one out of order.
  claim every j in 0..result.size {
    every i in 0..j {
      not sorts_before(collator.entries, collator.marks, headword(result[j]), headword(result[i]))
    }
  }

  spellings = headwords(lines)
  order = collator.sort(spellings)
  proof each_line_is_taken_once(order, lines)
  order.map(word => lines[word.position])
}
