// A word list has an entry on each line: a headword, and perhaps a tab and a gloss.
import ./collator { Collator }

pub fn entry_lines(text: Str) -> List<Str> { text.lines().filter(line => not line.is_blank()) }

fn headword(line: Str) -> Str { line.cut('\t').0 }

pub fn headwords(lines: [Str]) -> List<Str> { lines.map(line => headword(line)) }

// Returns the whole lines, in the order of their headwords.
pub fn sort(collator: Collator, lines: [Str]) -> List<Str> {
  from lines

  spellings = headwords(lines)
  collator.sort(spellings).map(word => lines[word.position])
}
