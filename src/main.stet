// The command line. This is the only module that reads files or prints.
import cli
import io
import scan
import system
import ./alphabet { Alphabet, RuleError }
import ./collator { Collator }
import ./consolidation
import ./move_report
import ./notation
import ./proposal { Proposal }
import ./rule_report
import ./word_list { WordList }
import ./word_report

// Sorts words by alphabet order rules, such as: &c < č <<< Č
data Options {
  base: cli.File?,  // start from this alphabet, written as a <<< A < b <<< B, in place of a to z
  command: Command,
}

type Command =
  // sort a list by its headwords: the text of each line, up to any tab
  | sort(rules: cli.File, words: cli.FileOrDash?)
  // put each rule in words, and show the alphabet that they give
  | explain(rules: cli.File)
  // say why one word comes before the other
  | why(rules: cli.File, word: TypedWord, other: TypedWord)
  // show which words move between two sets of rules
  | compare(old_rules: cli.File, new_rules: cli.File, words: cli.FileOrDash?, CompareOptions)
  // apply these files in order, and write them as one set of rules
  | consolidate(rules: RuleFiles)

data CompareOptions {
  all: Bool,  // also list the words that only shift to make room
}

type RuleFiles = List<cli.File> where it.size > 0

// An argument's bytes arrive as private-use characters if they aren't UTF-8.
type TypedWord = Text where system.raw_name_bytes(it).utf8() is not none, "isn't UTF-8"

Options is cli.Cli { base as "--base FILE", command as "COMMAND" }

fn as_typed(word: TypedWord) -> Text {
  system.raw_name_bytes(word).into_text() else panic("a TypedWord is UTF-8")
}

// Something is wrong in a file. The message says where.
data Mistake { message: Text }

fn name_of(file: cli.File?) -> Text { file?.text() else "standard input" }

// Returns the file's text, without a byte-order mark. Rules and lists differ in what ends a line,
// so `last_line_number` says which line a bad byte is on.
fn read_text(file: cli.File?, last_line_number: fn(Str) -> Int) -> Text {
  bytes = io.reader_or_stdin(file?.path()).read_all()
  if bytes.utf8() is some(text) { return text.trim_prefix("\u{feff}") }
  bad_byte = bytes.find_invalid_utf8() else panic("some byte isn't UTF-8")
  line = last_line_number(bytes[..bad_byte].utf8_lossy())
  fail Mistake { message: "{name_of(file)}:{line}: this line isn't UTF-8" }
}

fn read_rules(file: cli.File) -> Text {
  notation.with_lf_endings(read_text(file, notation.last_line_number))
}

// Reads a list, warns if a gloss looks cut, and returns the report on it. The list borrows the
// file's text, so it can't be returned itself.
fn report_on_list(file: cli.File?, report: fn(WordList) -> Text) -> Text {
  text = read_text(file, word_list.last_line_number)
  list = WordList(text)
  if list.first_cut_line is some(line) {
    problem = "this gloss may have been cut, since a quoted column isn't closed"
    io.print_error("alphabet: warning: {name_of(file)}:{line}: {problem}")
  }

  report(list)
}

// Passes on a mistake in a file's rules, with the file's name.
fn in_file<T>(file: cli.File, work: fn() -> T fails scan.ParseError | RuleError) -> T {
  work() catch e {
    place_and_message = match e {
      scan.ParseError(error) => "{error.line}:{error.column}: {error.message}"
      RuleError(error) => "{error.line}: {error.message}"
    }

    fail Mistake { message: "{file.text()}:{place_and_message}" }
  }
}

fn read_base(file: cli.File?) -> Alphabet {
  named = file else return Alphabet.latin()
  text = read_rules(named)
  in_file(named, () => Alphabet.parse(text))
}

fn apply_file(base: Alphabet, file: cli.File) -> Alphabet {
  text = read_rules(file)
  in_file(file, () => base.with_rules(notation.parse_rules(text)))
}

const max_listed_characters = 20

fn warn_of_undefined(rules: cli.File, collator: Collator, spellings: [Str]) {
  undefined = collator.undefined_in(spellings)
  if undefined.is_empty() { return }
  var listed = notation.written_list(undefined.first_items(max_listed_characters))
  if undefined.size > max_listed_characters {
    listed.add(" and {undefined.size - max_listed_characters} more")
  }

  io.print_error(
    "alphabet: warning: not in the alphabet of {rules.text()}, so put after all its letters: {listed}"
  )
}

fn sort_list(base: Alphabet, rules: cli.File, words: cli.File?) -> Text {
  collator = Collator(apply_file(base, rules))
  report_on_list(words, list => {
    warn_of_undefined(rules, collator, list.headwords())
    var output = ""
    for line in list.sorted(collator) { output.add("{line}\n") }
    output
  })
}

fn explain_file(base: Alphabet, file: cli.File) -> Text {
  text = read_rules(file)
  in_file(file, () => rule_report.explain_rules(base, notation.parse_rules(text)))
}

fn explain_words(base: Alphabet, rules: cli.File, entry: Str, other_entry: Str) -> Text {
  alphabet = apply_file(base, rules)
  (word, other) = (word_list.headword(entry), word_list.headword(other_entry))
  warn_of_undefined(rules, Collator(alphabet), [word, other])
  word_report.explain_order(alphabet, word, other)
}

fn compare_files(
  base: Alphabet,
  old_rules: cli.File,
  new_rules: cli.File,
  words: cli.File?,
  lists_shifts: Bool,
) -> Text {
  was = Proposal(apply_file(base, old_rules))
  now = Proposal(apply_file(base, new_rules))
  report_on_list(words, list => {
    spellings = list.headwords()
    warn_of_undefined(old_rules, was.collator, spellings)
    warn_of_undefined(new_rules, now.collator, spellings)
    move_report.describe_moves(was, now, spellings, lists_shifts)
  })
}

fn consolidate_files(base: Alphabet, files: [cli.File]) -> Text {
  var alphabet = copy base
  for file in files { alphabet = apply_file(alphabet, file) }
  consolidation.consolidate(base, alphabet)
}

fn run(options: Options) -> Text {
  base = read_base(options.base)
  match options.command {
    :sort(rules, words) => sort_list(base, rules, words?.file())
    :explain(rules) => explain_file(base, rules)
    :why(rules, word, other) => explain_words(base, rules, as_typed(word), as_typed(other))
    :compare(old_rules, new_rules, words, compare_options) =>
      compare_files(base, old_rules, new_rules, words?.file(), compare_options.all)
    :consolidate(files) => consolidate_files(base, files)
  }
}

fn report_error(exit_code: u8, message: Str) -> u8 {
  io.report(exit_code, "alphabet: {system.unquoted_line(message)}")
}

// Returns the exit code.
fn print_output(output: Str) -> u8 {
  io.with_stdout(add => add(output)) catch e {
    return report_error(3, "the output is incomplete: {e.text()}")
  }

  0
}

fn main() -> u8 {
  // The library's own printing of the help would exit with 101 if it was lost.
  options = cli.read<Options>("alphabet", prints_help: false) catch e {
    if e.reason is not :help { return cli.report(e) }
    return print_output(e.help.map(line => "{line}\n").join(""))
  }

  output = run(options) catch e {
    return match e {
      Mistake(mistake) => report_error(1, mistake.message)
      io.Error(error) => report_error(2, error.unquoted())
    }
  }

  print_output(output)
}
