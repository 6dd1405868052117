# Notes

## Open questions
- **Where does a character go that no rule mentions?** The spec doesn't say. It counts as a letter
  of its own after the whole alphabet, in Unicode order, and the command warns about it. So é isn't
  taken for an accented e until a rule says `&e << é`: which marks are accents is the council's call.
- **What is the base alphabet?** The spec doesn't give one. It's space, hyphen, apostrophe, full
  stop, 0 to 9, and a to z with each capital after its small letter. `--base` names another.
- **Should hyphens and spaces be skipped, as some dictionaries do?** Here they count as letters.
- **Should invisible characters in a word be skipped?** A soft hyphen, or a byte-order mark where two
  lists were joined, counts as an undefined character. So it moves its word, with a warning.
- **Should a letter still match when it carries a further mark?** Words are matched in Unicode's
  composed form. There á with a dot below is ạ and an acute, so a rule for á doesn't reach it, and
  the command warns. The alternative is to match á and skip over the dot, as CLDR does.
- **Should consolidated rules keep the letters that their authors moved?** They depend only on the
  alphabet, so `&b < a <<< A` is written as `&9 < b <<< B`. The order is the same, but `compare` then
  takes b for the letter that this file moves.

## Rules that must always hold
1. A letter difference anywhere in a word outranks accent differences, which outrank case.
2. The longest defined letter sequence is always matched first.
3. Sorting never changes a spelling, and never loses or adds a word.
4. A rule puts its letter where it says, and leaves the other letters in their order, differing from
   each other by as much as before.
5. Consolidated rules give exactly the same order as the originals.
6. An explanation never disagrees with the sorted list.
7. A comparison misses no move: the words that it doesn't list keep their order. Nor does it make
   one up: a word that moves has a changed letter, and has passed the word that it names.

## Other rules
- Within a level, the leftmost difference decides, and a word precedes a longer one that it starts.
- Of two rules with the same anchor and sign, the later one goes closer to the anchor.
- A letter stays where it was placed, even if its anchor moves later.
- A letter can't be placed next to itself, and a base alphabet can't list one twice.
- An invisible character in a rule is refused unless it's written as an escape.
- In every file, a line ends at LF, CR LF, a lone CR or any other of Unicode's line breaks.
- Only blank lines, line endings and a byte-order mark are dropped from a word list. Repeats and
  spaces around a word are kept, and the output's lines end in LF.
- The warning lists the first 20 undefined characters, and counts the rest. It doesn't change the
  exit code.
- Consolidated rules depend only on the base and the resulting alphabet. They place no letter twice,
  and leave out comments. They aren't always the shortest possible.
- When two letters pass each other, `compare` prefers to list as changed the one whose rules differ.
  It doesn't list a letter that neither proposal places, unless a custom base joins that letter by =
  to one that's changed.
- `compare` counts places from 1 in the sorted lists. A word that moves can end up at the same place.
- In `compare`'s and `explain`'s tables, a row with a cell of over 120 characters isn't lined up.
  The word that a row has passed is named by its first 60 characters, and … if it has more.
- `why` and `compare` show a word's control characters and direction marks as codes, like \u0009.
