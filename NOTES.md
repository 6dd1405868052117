# Notes

README.md says what a headword, a gloss, a mark and an anchor are.

## Rules that must always hold
1. A letter difference anywhere in a word outranks accent differences, which outrank case. Marks
   only decide between words that tie in all three.
2. The longest defined letter sequence is always matched first.
3. Sorting never loses, adds or changes an entry. Each headword is printed exactly as it was written,
   with its marks and its own gloss.
4. A gloss never decides the order of two entries, in `why` either. Those whose headwords tie stay in
   the list's order.
5. A rule puts its letter where it says, and leaves the other letters in their order, differing from
   each other by as much as before. Skipping a letter leaves the others so too.
6. Nothing is skipped unless a rule says so, and nothing is both a letter and a mark.
7. Consolidated rules give exactly the same order as the originals, marks included.
8. An explanation never disagrees with the sorted list.
9. A comparison misses no move: the words that it doesn't list keep their order. Nor does it make
   one up: a word that moves has a changed letter or mark, and has passed the word that it names.
10. When the new rules are the old ones with more at the end, a comparison lists as placed
    differently only letters that the added rules place, or letters tied to those by =.

## Other rules

### Order
- Within a level, the leftmost difference decides, and a word precedes a longer one that it starts.
- Words are matched in Unicode's composed form. There á with a dot below is ạ and an acute, so a rule
  for á doesn't reach it. Nor does skipping the acute take it off á.

### Files of rules
- Of two rules with the same anchor and sign, the later one goes closer to the anchor.
- A letter stays where it was placed, even if its anchor moves later.
- A base alphabet can't list a letter twice.
- An empty file of rules is accepted without a warning.
- A `[skip …]` list may run over several lines and hold comments. Each item counts as a rule on its
  own line. An empty or unclosed list is reported where it opens.
- An invisible character in a rule is refused unless it's written as an escape.

### Word lists
- Only blank lines, line endings and a leading byte-order mark are dropped. Repeats and spaces around
  a word are kept, and the output's lines end in LF.
- A line is blank if it has only spaces of any kind, tabs, a gloss's line breaks, or the zero-width
  characters U+200B to U+200D, U+2060 and U+FEFF, even when the rules place or skip those. Any other
  line is kept, even if its headword is blank.
- A tab ends a headword even if the rules place or skip the tab.
- In a message's line number, CR LF counts as one line break, and a break that stays in a gloss
  doesn't count.

### Reports and warnings
- The warning about undefined characters lists the first 20 in Unicode order, and counts the rest.
  It doesn't change the exit code, and comes after any warning about a cut gloss.
- Every report lists marks in Unicode order, but `explain`'s rows are in the file's order.
- In `compare`'s and `explain`'s tables, a row with a cell of over 120 characters isn't lined up.
- `why` and `compare` show a word's control characters and direction marks as codes, like \u0009.
- `why` shows marks in its columns only when they decide. It ends with a line for each mark that it
  skipped, even after a tie. A mark inside a defined letter, such as `n'`, isn't skipped there.

### Comparing
- When `compare` has to guess which of two letters moved, it prefers the one whose rules differ. It
  doesn't list a letter that neither proposal places, unless a custom base joins that letter by = to
  one that's changed, or only the old rules skip it.
- A newly skipped character isn't listed as a letter that only the old rules have. One that's a
  letter again is listed as no longer skipped, and gets a rule that shows its place.
- Places count from 1 in the sorted lists. A word that moves can end up at the same place.
- The word that a row has passed is named by its first 60 characters, and … if it has more.

### Consolidating
- Consolidated rules depend only on the base and the resulting alphabet. They leave out comments, and
  end with one `[skip …]` line if any marks remain.
- They aren't always the shortest possible, and may move other letters than their authors did:
  `&b < a <<< A` is written as `&9 < b <<< B`.
