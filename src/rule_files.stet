// What a file of rules means, when some place letters and others skip marks. None of this is ever
// run.
import ./alphabet { Alphabet, Entry, Marks }
import ./distances { has_letter, has_ruled_distances }
import ./notation { Rule, Skip, Statement }

// The last statement about this text places it, or there's none and the base has it.
pub spec fn is_letter_after(base: [Entry], statements: [Statement], text: Str) -> Bool {
  last = statements.last() else return has_letter(base, text)
  if last is :place(rule) and rule.letter == text { return true }
  if last is :skip(skip) and skip.mark == text { return false }
  is_letter_after(base, statements[..statements.size - 1], text)
}

// The line of the last statement about this text, if that skips it.
pub spec fn skipping_line(base: Marks, statements: [Statement], text: Str) -> Int? {
  last = statements.last() else return base.get(text)
  if last is :place(rule) and rule.letter == text { return none }
  if last is :skip(skip) and skip.mark == text { return skip.line }
  skipping_line(base, statements[..statements.size - 1], text)
}

// The rules that place letters. They alone set the distances, since a skip changes none.
pub spec fn placings(statements: [Statement]) -> [Rule] {
  last = statements.last() else return []
  earlier = placings(statements[..statements.size - 1])
  if last is :place(rule) { earlier + [rule] } else { earlier }
}

// An anchor has to be another letter by then, and a skip has to leave a letter.
pub spec fn is_allowed_after(base: [Entry], earlier: [Statement], next: Statement) -> Bool {
  match next {
    :place(rule) => rule.letter != rule.anchor and is_letter_after(base, earlier, rule.anchor)
    :skip(skip) => any other: Text { other != skip.mark and is_letter_after(base, earlier, other) }
  }
}

pub spec fn can_follow_statements(base: [Entry], statements: [Statement]) -> Bool {
  every at, statement in statements { is_allowed_after(base, statements[..at], statement) }
}

// The alphabet has just the letters and marks that the statements leave, at the distances they
// give.
pub spec fn follows_statements(
  alphabet: Alphabet,
  base: Alphabet,
  statements: [Statement],
) -> Bool {
  (every a: Text {
    has_letter(alphabet.entries, a) == is_letter_after(base.entries, statements, a)
  })
    and (every a: Text {
      alphabet.marks.get(a) == skipping_line(base.marks, statements, a)
    })
    and has_ruled_distances(alphabet.entries, base.entries, placings(statements))
}

// Each of the base's letters and marks is still one or the other, as it is after any rules.
pub spec fn accounts_for(target: Alphabet, base: Alphabet) -> Bool {
  every a: Text {
    if has_letter(base.entries, a) or base.marks.has(a) {
      has_letter(target.entries, a) or target.marks.has(a)
    }
  }
}

// This names the letter that a skip leaves, which the prover can't guess.
pub proof fn skip_leaves_a_letter(base: [Entry], earlier: [Statement], skip: Skip, other: Text) {
  require other != skip.mark, is_letter_after(base, earlier, other)
  claim is_allowed_after(base, earlier, :skip(skip))
}
