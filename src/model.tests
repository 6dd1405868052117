// A slow, plain model of the spec, which calls none of the program's code. It gives each letter
// four numbers, one for each sign, and renumbers its neighbors to make room for a new one.

pub const small_base = "a <<< A < b <<< B < c"

// There are few letters, so that rules often move the same one, and sequences overlap.
pub table Letter | text: Str {
  a              | "a"
  capital_a      | "A"
  b              | "b"
  capital_b      | "B"
  c              | "c"
  c_caron        | "č"
  ab             | "ab"
  bc             | "bc"
  abc            | "abč"
}

pub table Sign | text: Str {
  letter       | "<"
  accent       | "<<"
  case         | "<<<"
  same         | "="
}

pub data Step { anchor: Letter, is_before: Bool, sign: Sign, letter: Letter }

// `rules` has the steps that were taken, in the program's notation.
pub data Model { numbers: Map<Text, List<Int>>, rules: Text }

// Takes the steps from the small base, and leaves out any that the notation doesn't allow.
pub fn Model.new(steps: [Step]) -> Model {
  var model = Model { numbers: Map(), rules: "" }
  model.numbers["a"] = [0, 0, 0, 0]
  model.numbers["A"] = [0, 0, 1, 0]
  model.numbers["b"] = [1, 0, 0, 0]
  model.numbers["B"] = [1, 0, 1, 0]
  model.numbers["c"] = [2, 0, 0, 0]
  for step in steps {
    if step.anchor != step.letter and model.numbers.has(step.anchor.text) { model.take_step(step) }
  }

  model
}

fn Model.take_step(edit self, step: Step) {
  depth = Int(step.sign)
  is_before = step.is_before and step.sign != :same
  anchor = copy (@numbers.get(step.anchor.text) else panic("the anchor is defined"))
  number = if is_before { anchor[depth] } else { anchor[depth] + 1 }
  for letter in @numbers.keys() {
    edit other = @numbers.get(letter) else panic("it's a key")
    if other[..depth] == anchor[..depth] and other[depth] >= number { other[depth] += 1 }
  }

  @numbers[step.letter.text] =
    List.filled_by(4, i => if i < depth { anchor[i] } else if i == depth { number } else { 0 })
  option = if is_before { "[before {depth + 1}]" } else { "" }
  @rules.add("&{option}{step.anchor.text} {step.sign.text} {step.letter.text}\n")
}

pub fn Model.chain(self) -> Text {
  letters = @numbers.entry_list().sorted_by(entry => entry.value)
  var chain = copy letters[0].key
  for at in 1..letters.size {
    sign = Sign.all.first_where(
      sign => letters[at - 1].value[Int(sign)] != letters[at].value[Int(sign)]
    ) else panic("no two letters have the same numbers")
    chain.add(" {sign.text} {letters[at].key}")
  }

  chain
}

// The characters that words are made of. No rule defines x or é.
pub table Character | text: Str {
  a                 | "a"
  capital_a         | "A"
  b                 | "b"
  capital_b         | "B"
  c                 | "c"
  c_caron           | "č"
  x                 | "x"
  e_acute           | "é"
}

// Words are short, so that they often share their letters.
pub type Spelling = List<Character> where 1 <= it.size <= 4

pub fn spell(spellings: [Spelling]) -> List<Text> {
  spellings.map(spelling => spelling.map(character => character.text).join(""))
}

// Returns all the word's first numbers, then all its second ones, and then all its third ones.
pub fn Model.key(self, word: Str) -> (List<Int>, List<Int>, List<Int>) {
  var rest = word, letters = List<List<Int>>()
  while rest != "" {
    matches = @numbers.entry_list().filter(entry => rest.starts_with(entry.key))
    if matches.max_by(entry => entry.key.size) is some(longest) {
      letters.push(longest.value)
      rest = rest[longest.key.size..]
    } else {
      unknown = rest.next_char() else panic("there's more")
      letters.push([1_000_000 + Int(unknown), 0, 0, 0])
    }
  }

  (letters.map(n => n[0]), letters.map(n => n[1]), letters.map(n => n[2]))
}

pub fn Model.sorted(self, words: [Text]) -> List<Text> { words.sorted_by(word => @key(word)) }
