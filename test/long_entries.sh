#!/bin/sh
# An entry's length should add to the work of $PROGRAM only once, whatever part it has in a report.
# Each run takes about a second. Reading a long entry again for each word would take an hour.
set -eu

# The new rules bring the a words and the z words together, between the entries under l and n. So
# those two are passed by turns, from both sides. The long entry under a moves, and the one under o
# only shifts.
echo "[skip '-']" > old
echo "[skip '-'] &m <<< a <<< z" > new
{ seq 50000 | sed 's/^/a/'; seq 50001 | sed 's/^/z/'; } > short

# The long entries are of letters, of marks, or of accents that are typed apart and aren't defined.
for filler in b - "$(printf 'e\314\201')"; do
  tail=$(printf '%0500000d' 0 | sed "s/0/$filler/g")
  { cat short; for start in a l n o; do echo "$start$tail"; done; } > words
  for proposals in 'old new' 'new old'; do
    timeout 30 "$PROGRAM" compare --all $proposals words > report 2> err
    grep -q '^100,002 of 100,005 words move, and 3 more only shift' report
  done

  timeout 30 "$PROGRAM" sort new words > sorted 2> err
done

# Twenty thousand words pass one very long entry. This takes well under a second.
: > none
echo '&n < nj' > digraph
{ seq 0 19999 | sed 's/^/nja/'; printf 'nu%0100000d\n' 0 | tr 0 a; } > words
timeout 20 "$PROGRAM" compare none digraph words > report
test "$(grep -c ' after nuaa*…  n < nj   j < u$' report)" = 20000
