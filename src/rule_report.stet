// Explains a file of rules in words.
import unicode
import ./alphabet { Alphabet }
import ./columns
import ./notation { Rule, Statement, written, written_list }

const line_width = 78

pub fn explain_rules(base: Alphabet, statements: [Statement]) -> Text {
  var alphabet = copy base, rows = List<List<Text>>()
  for statement in statements {
    match statement {
      :place(rule) => {
        is_move = alphabet.find(rule.letter) is not none
        alphabet.apply(rule)
        rows.push(["line {rule.line}", rule.text(), meaning(rule, is_move)])
      }
      :skip(skip) => {
        alphabet.skip(skip)
        rows.push(["line {skip.line}", skip.text(), "{written(skip.mark)} is skipped"])
      }
    }
  }

  listing = if rows.is_empty() { "There are no rules.\n" } else { columns.format(rows, []) }
  marks = alphabet.sorted_marks()
  skipped = if marks.is_empty() { "" } else { "Skipped: {written_list(marks)}\n" }
  "{listing}\nThe resulting alphabet:\n{wrapped_chain(alphabet)}{skipped}"
}

fn meaning(rule: Rule, is_move: Bool) -> Text {
  letter = written(rule.letter)
  anchor = written(rule.anchor)
  placing = "{letter} {if is_move { "moves" } else { "goes" }} {rule.side.name} {anchor}"
  var text = match rule.level {
    :letter => "{placing}, as its own letter"
    :accent => "{placing}, differing in accent"
    :case => "{placing}, differing only in case"
    :same => "{letter} {if is_move { "now sorts" } else { "sorts" }} the same as {anchor}"
  }

  characters = unicode.grapheme_count(rule.letter)
  if characters > 1 {
    text.add(" ({characters} characters that count as one letter)")
  }

  text
}

// Lines only break between letters, so that each letter's accents and cases stay together.
fn wrapped_chain(alphabet: Alphabet) -> Text {
  var groups = List<Text>()
  for at, entry in alphabet.entries {
    if entry.level == :letter { groups.push("") }
    groups[groups.size - 1].add(
      "{if at == 0 { " " } else { entry.level.sign }} {written(entry.letter)} "
    )
  }

  var text = "", line = ""
  for group in groups {
    if not line.is_empty() and unicode.display_width(line + group) > line_width {
      text.add("{line.trim_end()}\n")
      line.clear()
    }

    line.add(group)
  }

  "{text}{line.trim_end()}\n"
}
