# Alphabet Order Rules

`alphabet` reads ordering rules such as `&c < č <<< Č`. It sorts a word list by them, explains them,
shows which words a proposed change would move, and joins several files of rules into one.

Build it with `stet release -o out/alphabet`. The examples use the files in samples/.

    out/alphabet sort samples/current.rules samples/words.txt
    out/alphabet explain samples/change.rules
    out/alphabet why samples/current.rules čáhci cuoppu
    out/alphabet consolidate samples/current.rules samples/change.rules
    cat samples/current.rules samples/change.rules > out/proposed.rules
    out/alphabet compare samples/current.rules out/proposed.rules samples/words.txt

The last of those prints:

    Letters that the new rules place differently:
      &a << á <<< Á
      &n < nj <<< Nj <<< NJ

    2 of 19 words move, and 1 more only shifts to make room.

    word     old  new  now           because  was
    njálbmi   10   11  after nuorra  n < nj   j < u
    njuolla   11   12  after nuorra  n < nj   j < u

When two words pass each other, one with a changed letter is said to *move*. The words that don't
move keep their order, and `--all` also lists those of them that *shift* to make room. To ask `why`
about a word that starts with a hyphen, put `--` before the words.

When two letters pass each other, either could be the one that moved. If the new rules are the old
ones with more at the end, `compare` lists only letters that the added rules place, or that are tied
to those by `=`. Comments and layout don't matter. For other proposals its choice is a guess. So to
compare an amendment, join the files unchanged, as `cat` does above, and make sure that the first
ends with a line break. Don't consolidate them first, since that forgets who moved what.

Files are UTF-8. A word list has an entry on each line, and is read from standard input if you name
none. The exit code is 1 for a mistake in a file, which is reported with its line, 2 for a wrong
command line or a file that can't be read, and 3 if the output couldn't be written. If the output's
reader goes away, as with `| head`, it's 141.

## Lists with glosses

A list may come from a spreadsheet, with tabs between its columns. The text before a line's first tab
is its *headword*, and the rest is its *gloss*. This needs no option.

    out/alphabet sort samples/current.rules samples/glossary.txt

That prints:

    cuoppu	frosk
    čáhci	vann
    ja	og
    jahki	år
    vuovdi	skog
    vuovdi	selger

- A line without a tab is all headword. Spaces before the tab belong to the headword. A gloss may be
  empty, or hold more tabs.
- A gloss can't hold LF or CR, since those always end the entry. A vertical tab, form feed, U+0085,
  U+2028 or U+2029 stays in a gloss, though it ends the line before any tab, and in rules.
- Quotes are ordinary characters, so a quoted cell with a newline in it is cut in two. If a column of
  a gloss begins with `"` and holds an odd number of them, `sort` and `compare` warn that it may have
  been cut. They name only the first such line, and their output and exit code don't change.
- `sort` orders the entries by their headwords, and prints each line whole. Entries whose headwords
  tie stay in the list's order.
- The warning about characters that aren't in the alphabet looks only at headwords.
- `compare` shows just the headwords. Each entry counts as one word, even if another has the same
  headword.
- `why` may be given whole entries. It answers and warns just as it does for their headwords.
- A line of only spaces or tabs is dropped. A gloss with an empty headword is kept, and comes first.

## Writing rules

The notation is a part of CLDR's, apart from `[skip …]`, which isn't CLDR's. Rules apply in order,
and may run over several lines.

| Write | To say |
|-|-|
| `&c < č` | č is its own letter, after c and all of c's accents and cases |
| `&e << é` | é is e with an accent |
| `&č <<< Č` | Č differs from č only in case |
| `&v = w` | w sorts the same as v |
| `&n < nj <<< Nj <<< NJ` | nj counts as one letter. Each sign goes on from the letter before it |
| `&[before 1]b < á` | á goes just before b. `[before 2]` goes with `<<`, and `[before 3]` with `<<<` |
| `[skip '-' ' ' '' ʹ \u00AD]` | these characters are *marks*, which are skipped |
| `'-'`, `\-`, `''`, `\u0301` | ASCII punctuation, an apostrophe, or a character by its code |
| `# text` | a comment |

- A letter difference anywhere in a word outranks accent differences, which outrank case. Words that
  tie stay in the list's order.
- The longest defined sequence is matched first. It doesn't matter whether č is stored as one
  character or as c and a caron, and `sort` prints a word as it was stored.
- A rule places just the form that it names, so name the capitals too.
- Write the letter n' as `n''`, since a lone apostrophe opens a quote. Quoted text that holds `<`,
  `=`, `&` or `#` with any other character is refused, in a base alphabet too, so `&n < n' <<< N'` is
  a mistake. `'<'` alone and escapes such as `\<` are allowed.
- What follows `&` has to be one letter of the alphabet so far. CLDR's expansions, such as
  `&ae << æ`, and its other options are refused.
- The base alphabet is space, `-`, `'`, `.`, 0 to 9, and a to z with capitals. `--base FILE` names
  another, written as one chain such as `a <<< A < b <<< B`. Use consolidated rules with the base
  that they were made for.
- A character that's neither in the alphabet nor skipped sorts after all of it, with a warning.

## Skipping marks

With `[skip '-' '']`, e-poasta sorts under ep, and guos'si beside guossi. Nothing is skipped unless a
rule says so, and marks stay in the printed spelling.

- The list may stand wherever `&` may, and ends the chain before it. Each item is one character,
  written as letters are.
- A mark leaves the alphabet, so it can't follow `&`. A later rule that places it makes it a letter
  again. The alphabet's only letter can't be skipped, and a base alphabet can't skip.
- A word is split with its marks still in it. So a defined letter `n'` still matches when the
  apostrophe is skipped, and n-j is never nj.
- Marks only decide when letters, accents and case all tie. At the first difference from the left, a
  word that has ended comes first, then one with a letter, then one with a mark, in Unicode order:
  `ab`, `ab-`, `a b`, `a-b`, `-ab`, `Ab`. `why` and `compare` write such a difference as `<<<<`, which
  rules can't use.
- An entry of only marks comes before those with letters. A blank line is still dropped.

## What's proved, and what's tested

The proofs start once the files have been read, and stop before the output is worded. They cover the
runs that finish, and don't rule out a crash. They trust Stet's Unicode library to join accents to
their letters.

Proved:
- **Rules.** A rule puts its letter before or after its *anchor*, the letter to the left of its sign,
  and they differ as the sign says. Only the anchor's closer forms come between them, as C does in
  `&c < č`. Placing or skipping a letter leaves all the others in their order, differing by as much as
  before. Nothing is both a letter and a mark.
- **Files of rules.** Rules apply in order. Once read, they're refused just when an anchor isn't a
  letter at that point, a letter is its own anchor, or a skip would leave no letter. Placing a letter
  records the rule that did it, and each mark has the line of the last rule that skipped it.
  `explain` applies each rule with the proved code, but that it goes through them all is only tested.
- **Splitting.** A word is split, with its marks in it, into the longest defined letter at each
  point, or one character where there's none. No character is lost.
- **Sorting.** The same spellings come back, each as often as it was given, in the alphabet's order:
  a letter difference anywhere outranks accents, which outrank case. Marks only decide when all three
  tie, and then as described above. Undefined characters come after the alphabet, in Unicode order,
  and ties stay in the list's order.
- **Glosses.** A headword is its line up to the first tab, or the whole line if there's none. Sorting
  gives back the same whole lines, so a gloss stays unchanged with its own headword. A gloss never
  decides the order, even in a tie. Cutting the list into lines and dropping the blank ones is only
  tested.
- **Why.** It puts two words in the same order as `sort`, and finds a tie just when there is one.
  Otherwise it finds where the deciding difference is, and whether it's one of letter, accent, case
  or mark.
- **Comparing.** Each word's old and new places are those in the two sorted lists. The words that
  don't move keep their order. A word that moves has really passed the word that it names, which
  doesn't move. It also has a *changed* character, though that may not be why it moved. Those are the
  ones that get a rule in the report, that only the old alphabet has, or that just one proposal
  skips. All other characters sort alike in both alphabets, so no change is missed. It isn't proved
  that each letter listed has really changed, and REVIEWS.md has a tie where it hasn't. That an
  amendment's list has only its own letters, or those tied to them, is only tested.
- **Consolidating.** The consolidated rules are never refused on their base, and place no letter
  twice. They order any two words as the originals do, marks included.

Checked on every run: writing the consolidated rules as text isn't proved, so `consolidate` reads its
text back before printing it. If that gave another alphabet or other marks, the command would stop.

Only tested:
- reading and writing the notation, including that a mark is one character
- the built-in base alphabet
- passing the right files to the proved code, and just the headwords to `why`, `compare` and the
  warning about undefined characters
- the warnings, and the wording of all output, including its lists of marks, the rules that `why`
  cites, and `compare`'s counts and reasons

What `sort`, `why`, `compare` and `consolidate` answer, and the warning about undefined characters,
are compared with a separate plain model on generated rules and words. Those have skipped marks,
punctuation, accents typed apart from their letters, and glosses with line breaks. Amendments, quoted
cells and stray apostrophes are generated too. The rest is tested mostly on examples.

src/distances.stet says what a rule means, src/rule_files.stet what a file of them does, and
src/word_order.stet what order an alphabet gives to words. The longer proofs are in src/proofs/.
