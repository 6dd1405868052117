# Alphabet Order Rules

`alphabet` is a command for people who decide the order of a language's alphabet, such as a Sámi
language council, and for those who edit its dictionaries. You write down where each letter belongs,
and it sorts a word list in that order. When someone proposes another order, it shows which words
would move, and why. It can also explain an order, and join several files of rules into one.

## Sorting a list

Build the program, and run the examples from the project's top folder.

    stet release -o out/alphabet

An order is written as rules that add to the alphabet a to z. The rule `&c < č <<< Č` says that č is
a letter of its own after c, and that Č is its capital. The file samples/current.rules holds these:

    # An order for Northern Sámi.
    &a < á <<< Á
    &c < č <<< Č
    &d < đ <<< Đ
    &n < ŋ <<< Ŋ
    &s < š <<< Š
    &t < ŧ <<< Ŧ
    &z < ž <<< Ž

A word list has an entry on each line. These commands write a list of six words, and sort it:

    printf '%s\n' nuorra čáhci njuolla beana Sápmi cuoppu > out/words.txt
    out/alphabet sort samples/current.rules out/words.txt

They print:

    beana
    cuoppu
    čáhci
    njuolla
    nuorra
    Sápmi

## Comparing two proposals

Suppose that someone proposes to add the rules in samples/change.rules:

    # A made-up change: á is only an accented a, and nj is one letter.
    &a << á <<< Á
    &n < nj <<< Nj <<< NJ

Put them after the current rules, and compare the two orders on the same six words:

    cat samples/current.rules samples/change.rules > out/proposed.rules
    out/alphabet compare samples/current.rules out/proposed.rules out/words.txt

That prints:

    Letters that the new rules place differently:
      &a << á <<< Á
      &n < nj <<< Nj <<< NJ

    1 of 6 words moves, and 1 more only shifts to make room.

    word     old  new  now           because  was
    njuolla    4    5  after nuorra  n < nj   j < u

So njuolla goes from fourth place to fifth. It now follows nuorra because n comes before the new
letter nj, and it used to be ahead because j comes before u.

When two words pass each other, one with a changed letter is said to *move*. The words that don't
move keep their order, and `--all` also lists those of them that *shift* to make room.

When two letters pass each other, either could be the one that moved. If the new rules are the old
ones with more at the end, they're an *amendment*, and `compare` lists only letters that the added
rules place, or that are tied to those by `=`. Comments and layout don't matter. For other proposals
its choice is a guess. So to compare an amendment, join the files unchanged, as `cat` does above, and
make sure that the first ends with a line break. Don't consolidate them first, since that forgets who
moved what.

## The other commands

`explain` puts each rule in words, and shows the alphabet that they give. `why` says why one word
comes before another. `consolidate` applies several files in order, and writes them as one set of
rules.

    out/alphabet explain samples/change.rules
    out/alphabet why samples/current.rules čáhci cuoppu
    out/alphabet consolidate samples/current.rules samples/change.rules

To ask `why` about a word that starts with a hyphen, put `--` before the words.

Files are UTF-8, and their lines may end in LF, CR LF or CR. If you name no word list, it's read from
standard input. There's a longer list to try in samples/words.txt.

The exit code is 1 for a mistake in a file, which is reported with its line, 2 for a wrong command
line or a file that can't be read, and 3 if the output couldn't be written. If the output's reader
goes away, as with `| head`, it's 141.

## Lists with glosses

A list may come from a spreadsheet, with tabs between its columns. The text before a line's first tab
is its *headword*, and the rest is its *gloss*. This needs no option.

    out/alphabet sort samples/current.rules samples/glossary.txt

That prints:

    cuoppu	frosk
    čáhci	vann
    ja	og
    jahki	år
    vuovdi	skog
    vuovdi	selger

- A line without a tab is all headword. Spaces before the tab belong to the headword. A gloss may be
  empty, or hold more tabs.
- A gloss can't hold LF or CR, since those always end the entry. A vertical tab, form feed, U+0085,
  U+2028 or U+2029 stays in a gloss, though it ends the line before any tab, and in rules.
- Quotes are ordinary characters, so a quoted cell with a newline in it is cut in two. If a column of
  a gloss begins with `"` and holds an odd number of them, `sort` and `compare` warn that it may have
  been cut. They name only the first such line, and their output and exit code don't change.
- `sort` orders the entries by their headwords, and prints each line whole. Entries whose headwords
  tie stay in the list's order.
- The warning about characters that aren't in the alphabet looks only at headwords.
- `compare` shows just the headwords. Each entry counts as one word, even if another has the same
  headword.
- `why` may be given whole entries. It answers and warns just as it does for their headwords.
- A line of only spaces or tabs is dropped. A gloss with an empty headword is kept, and comes first.

## Writing rules

The notation is a part of the one in CLDR, Unicode's collection of data about languages. Only
`[skip …]` isn't CLDR's. Rules apply in order, and may run over several lines.

| Write | To say |
|-|-|
| `&c < č` | č is its own letter, after c and all of c's accents and cases |
| `&e << é` | é is e with an accent |
| `&č <<< Č` | Č differs from č only in case |
| `&v = w` | w sorts the same as v |
| `&n < nj <<< Nj <<< NJ` | nj counts as one letter. Each sign goes on from the letter before it |
| `&[before 1]b < á` | á goes just before b. `[before 2]` goes with `<<`, and `[before 3]` with `<<<` |
| `[skip '-' ' ' '' ʹ \u00AD]` | these characters are *marks*, which are skipped |
| `'-'`, `\-`, `''`, `\u0301` | ASCII punctuation, an apostrophe, or a character by its code |
| `# text` | a comment |

- A letter difference anywhere in a word outranks accent differences, which outrank case. Words that
  tie stay in the list's order.
- The longest defined sequence is matched first. It doesn't matter whether č is stored as one
  character or as c and a caron, and `sort` prints a word as it was stored.
- A rule places just the form that it names, so name the capitals too.
- Write the letter n' as `n''`, since a lone apostrophe opens a quote. Quoted text that holds `<`,
  `=`, `&` or `#` with any other character is refused, in a base alphabet too, so `&n < n' <<< N'`
  and `'<<'` are mistakes. `'<'` alone and escapes such as `\<` are allowed.
- The letter to the left of a sign is its *anchor*. It has to be one letter of the alphabet so far,
  and not the one that's being placed. CLDR's expansions, such as `&ae << æ`, and its other options
  are refused.
- The base alphabet is space, `-`, `'`, `.`, 0 to 9, and a to z with capitals. `--base FILE` names
  another, written as one chain such as `a <<< A < b <<< B`. Use consolidated rules with the base
  that they were made for.
- A character that's neither in the alphabet nor skipped sorts after all of it, with a warning.

## Skipping marks

With `[skip '-' '']`, e-poasta sorts under ep, and guos'si beside guossi. Nothing is skipped unless a
rule says so, and marks stay in the printed spelling.

- The list may stand wherever `&` may, and ends the chain before it. Each item is one character,
  written as letters are.
- A mark leaves the alphabet, so it can't follow `&`. A later rule that places it makes it a letter
  again. The alphabet's only letter can't be skipped, and a base alphabet can't skip.
- A word is split with its marks still in it. So a defined letter `n'` still matches when the
  apostrophe is skipped, and n-j is never nj.
- Marks only decide when letters, accents and case all tie. At the first difference from the left, a
  word that has ended comes first, then one with a letter, then one with a mark, in Unicode order:
  `ab`, `ab-`, `a b`, `a-b`, `-ab`, `Ab`. `why` and `compare` write such a difference as `<<<<`, which
  rules can't use.
- An entry of only marks comes before those with letters. A blank line is still dropped.

## What's proved, and what's tested

The program is written in Stet, whose compiler can prove that a claim holds for every input.

### What you can rely on

These are proved:

- **Rules do what they say.** They apply in order. Each puts its letter before or after its anchor,
  with the difference that its sign gives, and only the anchor's closer forms come between them.
  Placing or skipping a letter leaves the others in their order, differing by as much as before.
- **A sorted list is in the alphabet's order.** Words are split into the longest defined letters. A
  letter difference anywhere outranks accents, which outrank case, and marks only break ties.
  Undefined characters come after the alphabet, and words that tie stay in the list's order.
- **Sorting loses and changes nothing.** The same whole lines come back, so each gloss stays with its
  headword. A gloss never decides the order.
- **`why` agrees with `sort`.** It finds a tie just when there is one. Otherwise it finds where the
  deciding difference is, and whether it's one of letter, accent, case or mark.
- **`compare` misses no move, and makes none up.** Its places are those in the two sorted lists, and
  the words that don't move keep their order. A word that moves has a changed character, and has
  really passed the word that it names, which doesn't move.
- **Consolidated rules give the same order as the originals,** marks included. They place no letter
  twice, and are never refused on their own base.
- **Rules that could be read are refused for just three reasons:** an anchor isn't a letter at that
  point, a letter is its own anchor, or a skip would leave no letter. Nothing ever becomes both a
  letter and a mark.

### The limits of the proofs

The proofs start once the files have been read, and stop before the output is worded. They cover the
runs that finish, and don't rule out a crash. They trust Stet's Unicode library to join accents to
their letters.

For `compare`, a character is *changed* if it gets a rule in the report, only the old alphabet has
it, or just one proposal skips it. It's proved that all the others sort alike in both alphabets. But
a word's changed character may not be why it moved, and a listed letter may not have really changed.
For example, `&z < ä = æ` and `&z < æ = ä` sort every word alike, yet comparing them lists ä as
placed differently.

Writing the consolidated rules as text isn't proved, so it's checked on every run. `consolidate`
reads its text back before printing it, and would stop if that gave another alphabet or other marks.

### What's only tested

- Reading and writing the notation is only tested, including that a mark is one character. So is the
  built-in base alphabet.
- Cutting a list into lines and dropping the blank ones is only tested.
- It's only tested that the proved code is given the right files, and that `why`, `compare` and the
  warning about undefined characters are given just the headwords.
- `explain` applies each rule with the proved code, but that it goes through them all is only tested.
- It's only tested that an amendment's list has just its own letters, or those tied to them.
- The warnings and the wording of all output are only tested. That includes the lists of marks, and
  `compare`'s counts and reasons. It also includes the rules that `why` cites, though it's proved
  that placing a letter or skipping a mark records the line that did it.

The tests compare the answers of `sort`, `why`, `compare` and `consolidate`, and the warning about
undefined characters, with a separate plain model on generated rules and words. Those have skipped
marks, punctuation, accents typed apart from their letters, and glosses with line breaks. Amendments,
quoted cells and stray apostrophes are generated too. The rest is tested mostly on examples.

## Finding your way in the code

Start with src/main.stet, which is the command line. Each module's first line says what it's for.
Three of them are never run, and give the terms that the claims use: src/distances.stet says what a
rule means, src/rule_files.stet what a file of them does, and src/word_order.stet what order an
alphabet gives to words. The longer proofs are in src/proofs/, and the plain model is
src/model.tests. NOTES.md has the rules that must always hold, and the finer points of behavior.

To check a change, run `stet prove --thorough`, and then `stet test --thorough --scripts`.
