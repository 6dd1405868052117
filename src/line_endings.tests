// Where lines begin and end, in rules and in lists, and how messages count them.
import server/scenarios { CommandResult, run_command, write_file }
import ./main { prints, refuses, with_tool }
import ./model { LineEnd, Row }

test "a list's byte-order mark is dropped even if it's doubled, but not later on" with scenarios {
  with_tool(() => {
    expect run_command("sort now", input: "\u{feff}\u{feff}b\n\u{feff}\na\n") == prints("a\nb\n")
    expect run_command("sort now", input: "\n\u{feff}a\nb\n").stdout == "b\n\u{feff}a\n"
  })
}

test "a lone CR ends a line" with scenarios {
  with_tool(() => {
    expect run_command("sort now", input: "d\rč\rc\r") == prints("c\nč\nd\n")
  })
}

test "a lone CR counts in a mistake's line number" with scenarios {
  with_tool(() => {
    write_file("mac", "&c < č\r&ø < x\r")
    expect run_command("explain mac")
      == refuses(1, "mac:2: ø isn't in the alphabet yet, so it can't follow &")
  })
}

test "in rules, every kind of line break counts in a mistake's line, even after a tab"
    with scenarios {
  with_tool(() => {
    write_file("a", "&c < č\n")
    write_file("b", "\u{feff}# A note.\u{2028}&č <<< Č\r\n&d < đ\t\u{b}&z < ž\r&ø < x\n")
    expect run_command("consolidate a b")
      == refuses(1, "b:5: ø isn't in the alphabet yet, so it can't follow &")
    write_file("latin1", concat(["&d < đ\t\u{b}&z < ", [0xe1]]))
    expect run_command("explain latin1") == refuses(1, "latin1:2: this line isn't UTF-8")
  })
}

// Runs each command, and meets each kind of mistake, on files whose three lines end in these ways.
fn outcomes(ends: [LineEnd; 3]) -> List<CommandResult> {
  (one, two, three) = (ends[0].text, ends[1].text, ends[2].text)
  write_file("base", "a # first{one}< b{two}< c{three}")
  write_file("rules", "# Sámi{one}&c < č{two}&c < a{three}")
  write_file("list", "č{one}a {two}b{three}")
  write_file("syntax", "&c < č{one}&c{two}<<<< x{three}")
  write_file("anchor", "&c < č{one}<<< Č{two}&ø < x{three}")
  write_file("latin1", concat(["č{one}b{two}", [0xe1], three]))
  commands = [
    "sort --base base rules list",
    "explain rules",
    "why rules a č",
    "compare now rules list",
    "consolidate rules",
    "explain syntax",
    "explain anchor",
    "sort rules latin1",
  ]

  commands.map(command => run_command(command))
}

test "how lines end makes no difference to any command" (ends: [LineEnd; 3]) with scenarios {
  with_tool(() => {
    expected = outcomes([:lf, :lf, :lf])
    expect expected.map(outcome => outcome.exit_code) == [0, 0, 0, 0, 0, 1, 1, 1]
    expect outcomes(ends) == expected
  })
}

test "a line break in a gloss stays there, unless it's LF or CR" with scenarios {
  with_tool(() => {
    list = "vuovdi\tskog\u{b}selger\r\nčáhci\tn.\tvann\u{2028}elv\tx\n"
      + "nuorra\u{2028}beana\thund\u{85}a\u{c}b\u{2029}\rja\tog\n\t \t\n"
    expect run_command("sort sami", input: list) == prints(
      "beana\thund\u{85}a\u{c}b\u{2029}\nčáhci\tn.\tvann\u{2028}elv\tx\nja\tog\nnuorra\n"
        + "vuovdi\tskog\u{b}selger\n"
    )
  })
}

test "a mistake in a list is reported at its own line, whatever the glosses hold" (rows: List<Row>)
    with scenarios {
  // The a keeps a row's CR from joining the LF of an empty row after it.
  list = rows.map(row => "a" + model.list_text([row])).join("")
  with_tool(() => {
    expect run_command(each("sort sami", "compare sami sami"), input: concat([list, [0xe1]]))
      == refuses(1, "standard input:{rows.size + 1}: this line isn't UTF-8")
  })
}
