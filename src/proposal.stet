// One side of a comparison.
import ./alphabet { Alphabet }
import ./collator { Collator }

// The alphabet that a file of rules gives, and the collator that sorts by it.
pub type Proposal { pub readonly alphabet: Alphabet, pub readonly collator: Collator }
  claim @collator.entries == @alphabet.entries and identical(@collator.marks, @alphabet.marks)

pub fn Proposal.new(take alphabet: Alphabet) -> Proposal {
  claim identical(result.alphabet, old alphabet)

  collator = Collator(alphabet)
  Proposal { alphabet, collator }
}
