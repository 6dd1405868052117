// These tests run the real main on a simulated machine. So do those in line_endings.tests and
// quoted_cells.tests, with the helpers here.
import shlex
import server/scenarios { CommandResult, run_command, start_command, write_file }
import ./model { Model, Row, Spelling, Step, shown, small_base, spell }

const sami_rules = """
  # An order for Northern Sámi.
  &a < á <<< Á
  &c < č <<< Č
  &d < đ <<< Đ
  &n < ŋ <<< Ŋ
  &s < š <<< Š
  &t < ŧ <<< Ŧ
  &z < ž <<< Ž

  """

pub fn with_tool(scene: fn()) {
  files = [
    ("now", "&c < č <<< Č\n&a < á <<< Á\n"),
    ("words", "dálvi\nČáhci\ncuoppu\nčáhci\n"),
    ("small", small_base),
    ("sami", sami_rules),
  ]

  scenarios.run(main, autostart: false, files: files.map(x => (x.0, x.1.bytes)), scene)
}

pub fn prints(stdout: Str) -> CommandResult { CommandResult { stdout } }

pub fn refuses(exit_code: u8, message: Str) -> CommandResult {
  CommandResult { exit_code, stderr: "alphabet: {message}\n" }
}

// `listed` has the characters as the warning shows them. With none, there's no warning.
pub fn undefined_warning(rules_file: Str, listed: Str) -> Text {
  if listed == "" { return "" }
  "alphabet: warning: not in the alphabet of {rules_file}, so put after all its letters: {listed}\n"
}

pub fn as_lines(words: [Text]) -> Text { words.map(word => "{word}\n").join("") }

// A line that has only spaces is blank, and so isn't a word.
fn without_blanks(words: [Text]) -> List<Text> { words.filter(word => word.replace(" ", "") != "") }

test "sort reads a file or standard input" with scenarios {
  with_tool(() => {
    expect run_command("sort now words") == prints("cuoppu\nčáhci\nČáhci\ndálvi\n")
    expect run_command("sort now", input: "d\nč") == prints("č\nd\n")
    expect run_command("sort now -", input: "") == prints("")
  })
}

test "sort follows [before], accents, cases and ties together" with scenarios {
  with_tool(() => {
    write_file("rules", "&[before 1]b < á <<< Á\n&e << é <<< É\n&v = w\n")
    expect run_command("sort rules", input: "wa\nba\nÉa\neb\nva\náa\nEa\naz\néa\nea\nÁa\n")
      == prints("az\náa\nÁa\nba\nea\nEa\néa\nÉa\neb\nwa\nva\n")
  })
}

test "sort keeps repeats and spaces, and drops only blank lines and line endings" with scenarios {
  with_tool(() => {
    expect run_command("sort now", input: "\u{feff}b \r\n\r\nc\u{30c}\n  \nb \n a\nb")
      == prints(" a\nb\nb \nb \nc\u{30c}\n")
  })
}

test "sort warns of characters that aren't in the alphabet" with scenarios {
  with_tool(() => {
    expect run_command("sort now", input: "é\nz\u{8}a\né\n")
      == CommandResult { stdout: "z\u{8}a\né\né\n", stderr: undefined_warning("now", "\\u0008 é") }
    expect run_command("sort now", input: "абвгдежзийклмнопрстуфх").stderr
      == undefined_warning("now", "а б в г д е ж з и й к л м н о п р с т у and 2 more")
  })
}

test "an empty file of rules leaves other scripts after z, and the warning lists 20"
    with scenarios {
  with_tool(() => {
    write_file("empty", "")
    outcome = run_command("sort empty", input: "абвгдежзийклмнопрстуфх\nz\n")
    expect (outcome.exit_code, outcome.stdout) == (0, "z\nабвгдежзийклмнопрстуфх\n")
    expect outcome.stderr.ends_with(" у and 2 more\n")
  })
}

test "sort skips marks, prints them, and doesn't warn of them" with scenarios {
  with_tool(() => {
    write_file("rules", "&z < ä <<< Ä\n&e << é\n[skip '-' ' ' '' ʹ \\u00AD]\n")
    list = "guos'si\nAb\n-ab\nsääʹmm\ne-poasta\na-b\nguosa\nsäär\na b\nerohus\nab-\nguossi\n"
      + "ea\u{ad}dni\nab\n-\neallu\néb\ne-b\nsääkk\n"
    expect run_command("sort rules", input: list) == prints(
      "-\nab\nab-\na b\na-b\n-ab\nAb\nea\u{ad}dni\neallu\ne-b\néb\ne-poasta\nerohus\nguosa\n"
        + "guossi\nguos'si\nsääkk\nsääʹmm\nsäär\n"
    )
    expect run_command("sort rules", input: "a\n  \n- \n") == prints("- \na\n")
  })
}

test "sort prints what the model does" (steps: List<Step>, spellings: List<Spelling>)
    with scenarios {
  expected = Model(steps)
  words = spell(spellings)
  with_tool(() => {
    write_file("rules", expected.rules)
    outcome = run_command("sort --base small rules", input: as_lines(words))
    expect (outcome.exit_code, outcome.stdout)
      == (0, as_lines(expected.sorted(without_blanks(words))))
    undefined = expected.undefined(without_blanks(words)).map(shown).join(" ")
    expect outcome.stderr == undefined_warning("rules", undefined)
  })
}

test "sort orders entries by their headwords" with scenarios {
  with_tool(() => {
    write_file("list", "jahki\tår\nčáhci\tvann\nja\tog\ncuoppu\tfrosk\n")
    expect run_command("sort sami list")
      == prints("cuoppu\tfrosk\nčáhci\tvann\nja\tog\njahki\tår\n")
  })
}

test "homographs stay in the list's order" with scenarios {
  with_tool(() => {
    list = "vuovdi\tskog\nVuovdi\tet navn\nvuovdi\tselger\nvuovdi\nvuovdi\t\nvuotna\tfjord\n"
    expect run_command("sort sami", input: list)
      == prints("vuotna\tfjord\nvuovdi\tskog\nvuovdi\tselger\nvuovdi\nvuovdi\t\nVuovdi\tet navn\n")
  })
}

test "a headword keeps its spaces, and a gloss keeps its spaces and tabs" with scenarios {
  with_tool(() => {
    list = "guolli \tn.\tfisk\r\nguolli\tn.\t fisk \t\r\njahki\t\tår\r\nčáhci\tn.\tvann\r\n"
    expect run_command("sort sami", input: list)
      == prints("čáhci\tn.\tvann\nguolli\tn.\t fisk \t\nguolli \tn.\tfisk\njahki\t\tår\n")
  })
}

test "a headword's marks break a tie, whatever its gloss" with scenarios {
  with_tool(() => {
    write_file("rules", sami_rules + "[skip '-' '' ' ']\n")
    list = "guos'si\ta\ne-poasta\te-post\n   \nguossi\tb\neadni\tmor\n"
    expect run_command("sort rules", input: list)
      == prints("eadni\tmor\ne-poasta\te-post\nguossi\tb\nguos'si\ta\n")
  })
}

test "sort warns only of what's in headwords" with scenarios {
  with_tool(() => {
    gloss = each("kafe", "kafé på øya")
    expect run_command("sort sami", input: "kaféa\t{gloss}\nkafz\tx\nkafe\tx\n") == CommandResult {
      stdout: "kafe\tx\nkafz\tx\nkaféa\t{gloss}\n",
      stderr: undefined_warning("sami", "é"),
    }
  })
}

test "a gloss without a headword is kept, and an empty row is dropped" with scenarios {
  with_tool(() => {
    expect run_command("sort sami", input: "a\n\t\t\n \tx\n\tz\n \t \n\ty\n")
      == prints("\tz\n\ty\n \tx\na\n")
  })
}

test "a tab ends the headword even if the rules name it" with scenarios {
  with_tool(() => {
    write_file("rules", each(`[skip \u0009]`, `&z < \u0009`, `&z < a\u0009`))
    expect run_command("sort rules", input: "ab\na\tz\na\tc\n") == prints("a\tz\na\tc\nab\n")
  })
}

test "sort prints a list with glosses as the model does" (steps: List<Step>, rows: List<Row>)
    with scenarios {
  expected = Model(steps)
  entries = rows.filter(row => not row.is_blank())
  with_tool(() => {
    write_file("rules", expected.rules)
    write_file("list", model.list_text(rows))
    undefined = expected.undefined(entries.map(row => row.word())).map(shown).join(" ")
    expect run_command("sort --base small rules list") == CommandResult {
      stdout: as_lines(expected.sorted_rows(entries).map(row => row.line())),
      stderr: undefined_warning("rules", undefined),
    }
  })
}

test "explain puts a file's rules in words" with scenarios {
  with_tool(() => {
    expect run_command("explain --base small now") == prints("""
      line 1  &c < č    č goes after c, as its own letter
      line 1  &č <<< Č  Č goes after č, differing only in case
      line 2  &a < á    á goes after a, as its own letter
      line 2  &á <<< Á  Á goes after á, differing only in case

      The resulting alphabet:
        a <<< A < á <<< Á < b <<< B < c < č <<< Č

      """)
  })
}

test "explain shows a sequence, a tie and a move on another base" with scenarios {
  with_tool(() => {
    write_file("rules", "&c < ch = ĉ\n&[before 2]a << b\n")
    expect run_command("--base small explain rules") == prints("""
      line 1  &c < ch            ch goes after c, as its own letter (2 characters that count as one letter)
      line 1  &ch = ĉ            ĉ sorts the same as ch
      line 2  &[before 2]a << b  b moves before a, differing in accent

      The resulting alphabet:
        b << a <<< A < B < c < ch = ĉ

      """)
  })
}

test "explain shows what's skipped" with scenarios {
  with_tool(() => {
    write_file("base", "'-' < a <<< A < b <<< B\n")
    write_file("rules", "[skip '-' ' ']\n&a < á\n")
    expect run_command("--base base explain rules") == prints("""
      line 1  [skip \\-]   \\- is skipped
      line 1  [skip ' ']  ' ' is skipped
      line 2  &a < á      á goes after a, as its own letter

      The resulting alphabet:
        a <<< A < á < b <<< B
      Skipped: ' ' \\-

      """)
  })
}

test "why explains a pair, whichever is given first" with scenarios {
  with_tool(() => {
    expect run_command("why now {each("čáhci cuoppu", "cuoppu čáhci")}") == prints("""
      cuoppu comes before čáhci.

        cuoppu:  c  u  o  p  p  u
        čáhci:   č  á  h  c  i
                 ^

      Letter 1 decides: c < č, the first letter difference.
        c is from the base alphabet
        č was placed by line 1: &c < č

      """)
  })
}

test "why names an earlier accent that a letter of two characters outranks" with scenarios {
  with_tool(() => {
    write_file("rules", "&a << á <<< Á\n&n < nj <<< Nj <<< NJ\n")
    expect run_command("why rules anja Ánu") == prints("""
      Ánu comes before anja.

        Ánu:   Á  n   u
        anja:  a  nj  a
                  ^

      Letter 2 decides: n < nj, the first letter difference.
      That outranks the accent difference at letter 1 (a << Á).
        n is from the base alphabet
        nj was placed by line 2: &n < nj

      """)
  })
}

test "why explains the headwords of entries that are pasted from a list" with scenarios {
  with_tool(() => {
    expect run_command("why sami 'jahki\tår' 'ja\tog'") == prints("""
      ja comes before jahki.

        ja:     j  a
        jahki:  j  a  h  k  i
                      ^

      Letter 3 decides: (end) < h, since a word comes before a longer one that starts with its letters.
        h is from the base alphabet

      """)
    expect run_command("why sami 'vuovdi\tskog' 'vuovdi\tselger'") == prints("""
      vuovdi and vuovdi tie, so they stay in the order that the list has them.

        vuovdi:  v  u  o  v  d  i
        vuovdi:  v  u  o  v  d  i

      """)
  })
}

fn run_why(word: Str, other: Str) -> CommandResult {
  run_command("why --base small rules -- " + shlex.join([word, other]))
}

test "glosses make no difference to why's answer or warning" (steps: List<Step>, a: Row, b: Row)
    with scenarios {
  expected = Model(steps)
  with_tool(() => {
    write_file("rules", expected.rules)
    outcome = run_why(a.line(), b.line())
    expect outcome == run_why(a.word(), b.word())
    expect outcome.stdout.starts_with(expected.sorted_rows([a, b])[0].word() + " ")
  })
}

test "why warns of an undefined character, even if it doesn't decide" with scenarios {
  with_tool(() => {
    expect run_command("why now b\u{30c}a c").stderr == undefined_warning("now", "\\u030C")
  })
}

test "every command that orders words warns as sort does" (
  steps: List<Step>,
  a: Spelling,
  b: Spelling,
) with scenarios {
  // The words go on a command line, so they have no space, quote or leading hyphen.
  words = spell([a, b]).map(word => "b" + word.replace(" ", "-").replace("'", "x"))
  with_tool(() => {
    write_file("rules", Model(steps).rules)
    write_file("pair", as_lines(words))
    warning = run_command("sort --base small rules pair").stderr
    expect run_command("why --base small rules {words[0]} {words[1]}").stderr == warning
    expect run_command("compare --base small rules rules pair").stderr == warning + warning
  })
}

test "compare shows the rules that differ, and the words that move" with scenarios {
  with_tool(() => {
    write_file("new", "&z < č <<< Č\n&a < á <<< Á")
    heading = """
      Letters that the new rules place differently:
        &z < č <<< Č

      2 of 4 words move, and 1 more only shifts to make room.

      word   old  new  now          because  was

      """
    moved = """
      čáhci    2    3  after dálvi  d < č    č < d
      Čáhci    3    4  after dálvi  d < Č    Č < d

      """
    expect run_command("compare now new words") == prints(heading + moved)
    expect run_command("compare --all now new words")
      == prints(heading + "dálvi    4    2  shifts\n" + moved)
  })
}

test "compare shows what a new mark moves" with scenarios {
  with_tool(() => {
    write_file("old", "&a < á <<< Á\n")
    write_file("new", "&a < á <<< Á\n[skip '-']\n")
    expect run_command("compare old new", input: "erohus\nepoasta\neadni\ne-poasta\n") == prints("""
      Newly skipped: \\-

      1 of 4 words moves, and 2 more only shift to make room.

      word      old  new  now            because    was
      e-poasta    1    3  after epoasta  p <<<< \\-  \\- < p

      """)
  })
}

test "compare lists placed letters, dropped letters and both kinds of changed mark" with scenarios {
  with_tool(() => {
    write_file("old", "&c < č <<< Č\n[skip '-']\n")
    write_file("new", "[skip ʹ]\n")
    expect run_command("compare old new", input: "ča\nda\ne-p\nea\n") == CommandResult {
      stdout: """
        Letters that the new rules place differently:
          &' ' < \\-
        Letters that only the old rules have: č Č
        Newly skipped: ʹ
        No longer skipped: \\-

        2 of 4 words move, and 1 more only shifts to make room.

        word  old  new  now        because  was
        e-p     4    2  before ea  \\- < a   a < p
        ča      1    4  after ea   e < č    č < e

        """,
      stderr: undefined_warning("new", "č"),
    }
  })
}

test "compare moves the words of a placed letter, and not of the base letter it passes"
    with scenarios {
  with_tool(() => {
    write_file("old", "&a < á <<< Á\n")
    write_file("new", "&b < á <<< Á\n")
    expect run_command("compare old new", input: "beana\nálgu\náhkku\n") == prints("""
      Letters that the new rules place differently:
        &b < á <<< Á

      2 of 3 words move, and 1 more only shifts to make room.

      word   old  new  now          because  was
      áhkku    1    2  after beana  b < á    á < b
      álgu     2    3  after beana  b < á    á < b

      """)
  })
}

test "compare lists the letter that an added rule moves" with scenarios {
  with_tool(() => {
    old_rules = "&n < nj <<< Nj <<< NJ < ŋ <<< Ŋ\n"
    write_file("old", old_rules)
    write_file("new", old_rules + "&ŋ < nj <<< Nj <<< NJ\n")
    expect run_command("compare old new", input: "njalla\nnjuolla\nŋa\n") == prints("""
      Letters that the new rules place differently:
        &ŋ < nj <<< Nj <<< NJ

      2 of 3 words move, and 1 more only shifts to make room.

      word     old  new  now       because  was
      njalla     1    2  after ŋa  ŋ < nj   nj < ŋ
      njuolla    2    3  after ŋa  ŋ < nj   nj < ŋ

      """)
  })
}

test "compare lists the letters of an added rule that repeats an earlier one" with scenarios {
  with_tool(() => {
    old_rules = "&z < ä <<< Ä < ö <<< Ö\n&z < å <<< Å\n"
    write_file("old", old_rules)
    write_file("new", "# Amended.\n{old_rules}&z < ä <<< Ä < ö <<< Ö\n")
    expect run_command("compare old new", input: "äijih\nöbbe\nåadtjodh\n") == prints("""
      Letters that the new rules place differently:
        &z < ä <<< Ä < ö <<< Ö

      2 of 3 words move, and 1 more only shifts to make room.

      word   old  new  now              because  was
      äijih    2    1  before åadtjodh  ä < å    å < ä
      öbbe     3    2  before åadtjodh  ö < å    å < ö

      """)
  })
}

test "compare says when nothing moves" with scenarios {
  with_tool(() => {
    write_file("same", "&a < á <<< Á &C < č <<< Č")
    expect run_command("compare now same words")
      == prints("Both sets of rules give the same alphabet.\n\n0 of 4 words move.\n")
  })
}

test "compare names dropped letters and ties, and warns for each proposal" with scenarios {
  with_tool(() => {
    write_file("new", "&a < á <<< Á &v = w")
    expect run_command("compare now new", input: "wa\nva\nč") == CommandResult {
      stdout: """
        Letters that the new rules place differently:
          &v = w
        Letters that only the old rules have: č Č

        2 of 3 words move.

        word  old  new  now        because  was
        wa      3    1  before va  a tie    v < w
        č       1    3  after va   v < č    č < v

        """,
      stderr: undefined_warning("new", "č"),
    }
  })
}

test "compare shows just the headwords, and counts each homograph" with scenarios {
  with_tool(() => {
    write_file("new", sami_rules + "&n < nj <<< Nj <<< NJ\n")
    write_file(
      "list",
      "njálbmi\tmunn\nnuorra\tung\nnjuolla\tpil\nja\tog\nnjuolla\tviser\njahki\tår\noahppa\tlære\n",
    )
    expect run_command("compare --all sami new list") == prints("""
      Letters that the new rules place differently:
        &n < nj <<< Nj <<< NJ

      3 of 7 words move, and 1 more only shifts to make room.

      word     old  new  now           because  was
      nuorra     6    3  shifts
      njálbmi    3    4  after nuorra  n < nj   j < u
      njuolla    4    5  after nuorra  n < nj   j < u
      njuolla    5    6  after nuorra  n < nj   j < u

      """)
  })
}

test "compare counts a gloss without a headword, but not an empty row" with scenarios {
  with_tool(() => {
    expect run_command("compare sami sami", input: "ja\tog\n\t\t\n\tår\n")
      == prints("Both sets of rules give the same alphabet.\n\n0 of 2 words move.\n")
  })
}

test "glosses make no difference to compare's report or warnings" (
  old_steps: List<Step>,
  new_steps: List<Step>,
  rows: List<Row>,
) with scenarios {
  // Without its gloss, a blank headword would be a blank line.
  entries = rows.filter(row => not row.word().is_blank())
  with_tool(() => {
    write_file("old", Model(old_steps).rules)
    write_file("new", Model(new_steps).rules)
    command = "compare --all --base small old new"
    expected = run_command(command, input: as_lines(entries.map(row => row.word())))
    expect expected.exit_code == 0
    expect run_command(command, input: model.list_text(entries)) == expected
  })
}

test "consolidate applies its files in order" with scenarios {
  with_tool(() => {
    write_file("change", "&a << á <<< Á\n&č < ʒ")
    expect run_command("consolidate now change") == prints("&a << á <<< Á\n&c < č <<< Č < ʒ\n")
    expect run_command("consolidate change now")
      == refuses(1, "change:2: č isn't in the alphabet yet, so it can't follow &")
  })
}

test "consolidate anchors a letter anew when a later file moves its anchor" with scenarios {
  with_tool(() => {
    write_file("a", "&c < č <<< Č\n&z < š\n")
    write_file("b", "# č stays where it was placed.\n&z < c <<< C\n&[before 2]s << š <<< Š\n")
    expect run_command("consolidate a b")
      == prints("&b < č <<< Č\n&[before 2]s << š <<< Š\n&z < c <<< C\n")
  })
}

test "consolidate joins its files' marks" with scenarios {
  with_tool(() => {
    write_file("a", "[skip '-' '']\n&c < č <<< Č\n")
    write_file("b", "&z < ''\n[skip ' ' '-']\n")
    expect run_command("consolidate a b") == prints("&c < č <<< Č\n&z < \\'\n[skip ' ' \\-]\n")
  })
}

test "what consolidate prints sorts words as its files do" (first: List<Step>, second: List<Step>)
    with scenarios {
  (earlier, expected) = (Model(first), Model(first + second))
  words = without_blanks(model.short_words())
  with_tool(() => {
    write_file("first", earlier.rules)
    write_file("second", expected.rules.trim_prefix(earlier.rules))
    joined = run_command("consolidate --base small first second")
    expect (joined.exit_code, joined.stderr) == (0, "")
    write_file("joined", joined.stdout)
    expect run_command("sort --base small joined", input: as_lines(words)).stdout
      == as_lines(expected.sorted(words))
  })
}

test "a mistake in a file is reported with its place" with scenarios {
  with_tool(() => {
    write_file("syntax", "\u{feff}&c < č\n&č <")
    write_file("anchor", "\n&č < x")
    write_file("latin1", concat(["a\n", [0xe1]]))
    expect run_command("sort syntax words") == refuses(1, "syntax:2:5: expected a letter")
    expect run_command("sort anchor words")
      == refuses(1, "anchor:2: č isn't in the alphabet yet, so it can't follow &")
    expect run_command("sort now latin1") == refuses(1, "latin1:2: this line isn't UTF-8")
    expect run_command("sort now", input: [0xe1])
      == refuses(1, "standard input:1: this line isn't UTF-8")
    expect run_command("--base now sort now words") == refuses(1, "now:1:1: expected a letter")
  })
}

test "a mistake with marks is reported with its place" with scenarios {
  with_tool(() => {
    write_file("rules", "[skip '-']\n&'-' < x\n")
    expect run_command("sort rules", input: "a\n")
      == refuses(1, `rules:2: \- is skipped, so it can't follow &`)
    expect run_command("--base rules sort now words")
      == refuses(1, "rules:1:1: a base alphabet can't skip: put [skip …] in the rules")
  })
}

test "two apostrophes that would swallow a rule are refused" with scenarios {
  with_tool(() => {
    advice = "these quotes hold <, =, & or # with other text: for an apostrophe, write ''"
    write_file("rules", "&c < č <<< Č\n&n < n' <<< N'\n")
    expect run_command("sort rules", input: "n'a\nnu\n") == refuses(1, "rules:2:7: {advice}")
    write_file("base", "a < n' <<< N'")
    expect run_command("--base base explain now") == refuses(1, "base:1:6: {advice}")
  })
}

test "doubled apostrophes, a quoted sign alone and escaped signs are letters" with scenarios {
  with_tool(() => {
    write_file("rules", "&n < n'' <<< N''\n&z < '<' < \\=\\& < 'a b'\n")
    expect run_command("sort rules", input: "a b\n=&\n<\nN'a\noa\nn'a\nnu\nzz\n")
      == prints("nu\nn'a\nN'a\noa\nzz\n<\n=&\na b\n")
  })
}

test "a missing file or operand exits with 2" with scenarios {
  with_tool(() => {
    expect run_command("sort now x") == refuses(2, "x: no such file or folder")
    expect run_command("sort").exit_code == 2
    expect run_command("--help").stdout.contains("usage")
  })
}

test "a reader that goes away ends the tool with 141" with scenarios {
  with_tool(() => {
    process = start_command(each("sort now words", "--help"))
    process.close_output()
    expect process.wait_for_exit(1m) == 141
  })
}
