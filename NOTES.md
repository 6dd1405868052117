# Notes

## Open questions
- **Where does a character go that no rule mentions?** The spec doesn't say. It counts as a letter
  of its own after the whole alphabet, in Unicode order, and the command warns about it. So é isn't
  taken for an accented e until a rule says `&e << é`: which marks are accents is the council's call.
- **What is the base alphabet?** The spec doesn't give one. It's space, hyphen, apostrophe, full
  stop, 0 to 9, and a to z with each capital after its small letter. `--base` names another.
- **Should hyphens and spaces be skipped, as some dictionaries do?** Here they count as letters.

## Rules that must always hold
1. A letter difference anywhere in a word outranks accent differences, which outrank case.
2. The longest defined letter sequence is always matched first.
3. Sorting never changes a spelling, and never loses or adds a word.
4. A rule puts its letter where it says, and leaves the other letters in their order.
5. Consolidated rules give exactly the same order as the originals.
6. An explanation never disagrees with the sorted list.
7. A comparison misses no move: the words that it doesn't list keep their order.
