// The warning about a spreadsheet's quoted cell that a newline has cut in two.
import server/scenarios { CommandResult, run_command, write_file }
import ./main { as_lines, undefined_warning, with_tool }

fn cut_warning(place: Str) -> Text {
  "alphabet: warning: {place}: this gloss may have been cut, since a quoted column isn't closed\n"
}

test "a quoted cell that a newline has cut gets a warning" with scenarios {
  with_tool(() => {
    write_file("words.txt", "ja\t\"og\"\nvuovdi\tn.\t\"skog\nselger\"\nbeana\thund\n")
    expect run_command("sort sami words.txt") == CommandResult {
      stdout: "beana\thund\nja\t\"og\"\nselger\"\nvuovdi\tn.\t\"skog\n",
      stderr: cut_warning("words.txt:2") + undefined_warning("sami", "\\\""),
    }
  })
}

// A spreadsheet's cell. A bare one may hold quotes after its start, as in 5" spiker.
type Cell = bare(List<CellPiece>) | quoted(List<CellPiece>) | cut(List<CellPiece>, List<CellPiece>)

table CellPiece | text: Str {
  word          | "a"
  quote         | "\""
  vertical_tab  | "\u{b}"
}

fn Cell.text(self) -> Text {
  match self {
    :bare(pieces) => " " + pieces_text(pieces)
    :quoted(pieces) => in_quotes(pieces_text(pieces))
    :cut(first, second) => in_quotes("{pieces_text(first)}\n{pieces_text(second)}")
  }
}

fn pieces_text(pieces: [CellPiece]) -> Text { pieces.map(piece => piece.text).join("") }

fn in_quotes(text: Str) -> Text { "\"{text.replace("\"", "\"\"")}\"" }

// A row of no cells is a blank line. The others' headword is a lone quote, which is only a letter.
test "the first cell that a newline cuts gets the one warning, and no whole cell does" (
  rows: List<List<Cell>>,
) with scenarios {
  lines = rows.map(cells => {
    if cells.is_empty() { "" } else { "\"\t" + cells.map(cell => cell.text()).join("\t") }
  })

  first_cut = rows.find_where(cells => cells.any(cell => cell is :cut(_, _)))
  with_tool(() => {
    write_file("rules", `&z < \"`)
    outcome = run_command(each("sort rules", "compare rules rules"), input: as_lines(lines))
    expect (outcome.exit_code, outcome.stderr)
      == (0, if first_cut is some(at) { cut_warning("standard input:{at + 1}") } else { "" })
  })
}
