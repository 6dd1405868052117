# Notes

## Open questions
None.

## Rules that must always hold
1. A letter difference anywhere in a word outranks accent differences, which outrank case.
2. The longest defined letter sequence is always matched first.
3. Sorting never changes a spelling, and never loses or adds a word.
4. A rule puts its letter where it says, and leaves the other letters in their order, differing from
   each other by as much as before. Skipping a letter leaves the others so too.
5. Consolidated rules give exactly the same order as the originals, marks included.
6. An explanation never disagrees with the sorted list.
7. A comparison misses no move: the words that it doesn't list keep their order. Nor does it make
   one up: a word that moves has a changed letter or mark, and has passed the word that it names.
8. Marks, which are the characters that rules skip, never decide between words that differ in a
   letter, an accent or case. They stay in the printed spelling.
9. Nothing is skipped unless a rule says so, and nothing is both a letter and a mark.
10. A gloss, which is what follows the first tab on a word list's line, never decides the order of
    two entries, in `why` either. Those whose headwords tie stay in the list's order.
11. Each gloss is printed with its own headword, exactly as it was written.
12. A line without a tab is all headword, so glosses change no answer for a list without tabs.
13. When the new rules are the old ones with more at the end, a comparison lists as placed
    differently only letters that the added rules place, or letters tied to those by =.

## Other rules
- Within a level, the leftmost difference decides, and a word precedes a longer one that it starts.
- Of two rules with the same anchor and sign, the later one goes closer to the anchor.
- A letter stays where it was placed, even if its anchor moves later.
- A letter can't be placed next to itself, and a base alphabet can't list one twice.
- A `[skip …]` list may run over several lines and hold comments. Each item counts as a rule on its
  own line. An empty or unclosed list is reported where it opens.
- Words are matched in Unicode's composed form. There á with a dot below is ạ and an acute, so a rule
  for á doesn't reach it. Nor does skipping the acute take it off á.
- Quoted text of two signs, such as `'<<'`, is refused like a sign with any other character.
- An invisible character in a rule is refused unless it's written as an escape.
- In rules, and before a list line's first tab, a line ends at LF, CR LF, a lone CR or any other of
  Unicode's line breaks. A break that stays in a gloss doesn't count in a message's line number.
- Only blank lines, line endings and a byte-order mark are dropped from a word list. Repeats and
  spaces around a word are kept, and the output's lines end in LF.
- A line of only spaces, tabs or a gloss's line breaks is blank, even when the space is skipped. A
  line with any other gloss is kept even if its headword is empty or only spaces, and an empty
  headword sorts first.
- A tab ends a headword even if the rules place or skip the tab.
- The warning about undefined characters lists the first 20, and counts the rest. It doesn't change
  the exit code, and comes after any warning about a cut gloss.
- Consolidated rules depend only on the base and the resulting alphabet. They place no letter twice,
  and leave out comments. They aren't always the shortest possible, and may move other letters than
  their authors did: `&b < a <<< A` is written as `&9 < b <<< B`.
- Consolidated rules end with one `[skip …]` line, if any marks remain. Every report lists marks in
  Unicode order, but `explain`'s rows are in the file's order.
- `why` shows marks in its columns only when they decide. It ends with a line for each mark that it
  skipped, even after a tie. A mark inside a defined letter, such as `n'`, isn't skipped there.
- When two letters pass each other, and the new rules aren't the old ones with more at the end,
  `compare` guesses. It prefers to list as changed the one whose rules differ. It doesn't list a
  letter that neither proposal places, unless a custom base joins that letter by = to one that's
  changed, or only the old rules skip it.
- `compare` counts a character as changed if just one proposal skips it. A newly skipped one isn't
  listed as a letter that only the old rules have. One that's a letter again is listed as no longer
  skipped, and gets a rule that shows its place.
- `compare` counts places from 1 in the sorted lists. A word that moves can end up at the same place.
- In `compare`'s and `explain`'s tables, a row with a cell of over 120 characters isn't lined up.
  The word that a row has passed is named by its first 60 characters, and … if it has more.
- `why` and `compare` show a word's control characters and direction marks as codes, like \u0009.
