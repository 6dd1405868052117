// The order that an alphabet gives to words, in the terms that claims use. It knows nothing of
// ranks, and none of it is ever run.
import ./alphabet { Entry }
import ./distances { has_letter }

// The text's first `size` bytes are a letter of the alphabet.
pub spec fn starts_with_letter(entries: [Entry], text: Str, size: Int) -> Bool {
  text.slice(0, size) is some(start) and has_letter(entries, start)
}

// The size of the longest letter of at most `limit` bytes that the text starts with, or else 0.
spec fn longest_start(entries: [Entry], text: Str, limit: Int) -> Int {
  claim result == 0 or (0 < result <= limit and starts_with_letter(entries, text, result))
  claim every size in result + 1..=limit { not starts_with_letter(entries, text, size) }

  if limit <= 0 { return 0 }
  if starts_with_letter(entries, text, limit) {
    limit
  } else {
    longest_start(entries, text, limit - 1)
  }
}

// A word starts with the longest defined letter that it can, or else with a single character.
pub spec fn first_letter_size(entries: [Entry], text: Str) -> Int {
  longest = longest_start(entries, text, text.size)
  if longest > 0 { longest } else { text.first_chars(1).size }
}

pub spec fn letters_of(entries: [Entry], text: Str) -> [Str] {
  decreases text.size

  if text.is_empty() { return [] }
  size = first_letter_size(entries, text)
  [text[..size]] + letters_of(entries, text[size..])
}
