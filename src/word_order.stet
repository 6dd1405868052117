// The order that an alphabet gives to words, in the terms that claims use. It knows nothing of
// ranks, and none of it is ever run.
part proofs/word_order

import unicode
import ./alphabet { Alphabet, Entry, Marks }
import ./distances { distance, has_letter, strength }
import ./notation { Level }
import ./ranks { Decision, Difference }

// The text's first `size` bytes are a letter of the alphabet.
pub spec fn starts_with_letter(entries: [Entry], text: Str, size: Int) -> Bool {
  text.slice(0, size) is some(start) and has_letter(entries, start)
}

// The size of the longest letter of at most `limit` bytes that the text starts with, or else 0.
spec fn longest_start(entries: [Entry], text: Str, limit: Int) -> Int {
  claim result == 0 or (0 < result <= limit and starts_with_letter(entries, text, result))
  claim every size in result + 1..=limit { not starts_with_letter(entries, text, size) }

  if limit <= 0 { return 0 }
  if starts_with_letter(entries, text, limit) {
    limit
  } else {
    longest_start(entries, text, limit - 1)
  }
}

// A word starts with the longest defined letter that it can, or else with a single character.
pub spec fn first_piece_size(entries: [Entry], text: Str) -> Int {
  longest = longest_start(entries, text, text.size)
  if longest > 0 { longest } else { text.first_chars(1).size }
}

pub spec fn pieces_of(entries: [Entry], text: Str) -> [Str] {
  decreases text.size

  if text.is_empty() { return [] }
  size = first_piece_size(entries, text)
  [text[..size]] + pieces_of(entries, text[size..])
}

pub spec fn code_point(character: Str) -> Int { utf8_chars(character).first() else 0 }

// The distance between two letters of a word. Those that are joined by = sort the same, and a
// character that isn't in the alphabet is a letter of its own after all of it, in Unicode order.
pub spec fn sorting_distance(entries: [Entry], from: Str, to: Str) -> Int {
  if has_letter(entries, from) and has_letter(entries, to) {
    apart = distance(entries, from, to)
    return if -strength(:same) <= apart <= strength(:same) { 0 } else { apart }
  }

  if has_letter(entries, from) { return strength(:letter) }
  if has_letter(entries, to) or code_point(to) < code_point(from) { return -strength(:letter) }
  if code_point(from) < code_point(to) { strength(:letter) } else { 0 }
}

// The words' first `count` letters have no difference at this level, or at a stronger one.
pub spec fn match_up_to(entries: [Entry], a: [Str], b: [Str], level: Level, count: Int) -> Bool {
  0 <= count <= min(a.size, b.size) and every i in 0..count {
    -strength(level) < sorting_distance(entries, a[i], b[i]) < strength(level)
  }
}

// The words match before `at`, and there `a` ends or has the earlier letter.
pub spec fn leads_at(entries: [Entry], a: [Str], b: [Str], level: Level, at: Int) -> Bool {
  match_up_to(entries, a, b, level, at)
    and at < b.size
    and (at == a.size or sorting_distance(entries, a[at], b[at]) == strength(level))
}

pub spec fn leads(entries: [Entry], a: [Str], b: [Str], level: Level) -> Bool {
  any at in 0..b.size { leads_at(entries, a, b, level, at) }
}

pub spec fn match_fully(entries: [Entry], a: [Str], b: [Str], level: Level) -> Bool {
  a.size == b.size and match_up_to(entries, a, b, level, a.size)
}

// A letter difference anywhere outranks accent differences, which outrank case.
pub spec fn goes_before(entries: [Entry], a: [Str], b: [Str]) -> Bool {
  opaque

  leads(entries, a, b, :letter)
    or (match_fully(entries, a, b, :letter) and leads(entries, a, b, :accent))
    or (match_fully(entries, a, b, :accent) and leads(entries, a, b, :case))
}

// This difference puts `a` first, and the words have no stronger one.
pub spec fn decides(entries: [Entry], a: [Str], b: [Str], level: Level, at: Int) -> Bool {
  leads_at(entries, a, b, level, at) and match level {
    :letter => true
    :accent => match_fully(entries, a, b, :letter)
    :case => match_fully(entries, a, b, :accent)
    :same => false
  }
}

// A word's letters and marks, however its accents were typed. It's split with its marks still in
// it.
pub spec fn word_pieces(entries: [Entry], spelling: Str) -> [Str] {
  pieces_of(entries, unicode.nfc(spelling))
}

pub spec fn without_marks(marks: Marks, pieces: [Str]) -> [Str] {
  pieces.filter(piece => not marks.has(piece))
}

pub spec fn word_letters(entries: [Entry], marks: Marks, spelling: Str) -> [Str] {
  without_marks(marks, word_pieces(entries, spelling))
}

// The words don't differ in a letter, an accent or case.
pub spec fn letters_tie(entries: [Entry], marks: Marks, a: [Str], b: [Str]) -> Bool {
  match_fully(entries, without_marks(marks, a), without_marks(marks, b), :case)
}

// When marks decide, any letter comes before a mark, and marks go in Unicode order.
pub spec fn mark_order(marks: Marks, piece: Str) -> Int {
  if marks.has(piece) { 1 + code_point(piece) } else { 0 }
}

// The words have the same marks in the same places before `at`. There `a` ends, or is the earlier.
pub spec fn marks_lead_at(marks: Marks, a: [Str], b: [Str], at: Int) -> Bool {
  0 <= at <= a.size
    and at < b.size
    and (every i in 0..at { mark_order(marks, a[i]) == mark_order(marks, b[i]) })
    and (at == a.size or mark_order(marks, a[at]) < mark_order(marks, b[at]))
}

pub spec fn marks_lead(marks: Marks, a: [Str], b: [Str]) -> Bool {
  any at in 0..b.size { marks_lead_at(marks, a, b, at) }
}

// The words are compared without their marks, which only decide if that's a tie.
pub spec fn pieces_go_before(entries: [Entry], marks: Marks, a: [Str], b: [Str]) -> Bool {
  opaque

  goes_before(entries, without_marks(marks, a), without_marks(marks, b))
    or (letters_tie(entries, marks, a, b) and marks_lead(marks, a, b))
}

pub spec fn sorts_before(entries: [Entry], marks: Marks, a: Str, b: Str) -> Bool {
  pieces_go_before(entries, marks, word_pieces(entries, a), word_pieces(entries, b))
}

// This is `decides` for words that still have their marks, which may be what decides.
pub spec fn puts_first(
  entries: [Entry],
  marks: Marks,
  a: [Str],
  b: [Str],
  decision: Decision,
) -> Bool {
  match decision {
    :by_letters(Difference { level, at }) =>
      decides(entries, without_marks(marks, a), without_marks(marks, b), level, at)
    :by_marks(at) => letters_tie(entries, marks, a, b) and marks_lead_at(marks, a, b, at)
  }
}

// Apart from the changed letters, both alphabets have the same letters at the same distances.
pub spec fn agree_except(one: [Entry], other: [Entry], changed: Set<Text>) -> Bool {
  (every a: Text { changed.has(a) or has_letter(one, a) == has_letter(other, a) })
    and every a: Text {
      every b: Text {
        changed.has(a)
          or changed.has(b)
          or sorting_distance(one, a, b) == sorting_distance(other, a, b)
      }
    }
}

pub spec fn skip_alike_except(one: Marks, other: Marks, changed: Set<Text>) -> Bool {
  every a: Text { changed.has(a) or one.has(a) == other.has(a) }
}

pub spec fn uses_any(word: [Str], pieces: Set<Text>) -> Bool {
  any piece in word { pieces.has(piece) }
}
