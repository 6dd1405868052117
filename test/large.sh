#!/bin/sh
# Runs large inputs through each command of the built program, $PROGRAM.
set -eu

# The list has every word of six letters from ten, a million in all. Counting from 000000 gives them
# in the alphabet's order.
printf '&a < á\n&c < č\n&h < ch\n' > current
printf '&a < á\n&z < č\n&h < ch\n' > proposed
seq -w 0 999999 | sed 's/0/a/g; s/1/á/g; s/2/b/g; s/3/č/g; s/4/d/g; s/5/h/g; s/6/ch/g; s/7/i/g;
  s/8/s/g; s/9/z/g' > expected
LC_ALL=C sort -r expected > words
"$PROGRAM" sort current words | cmp expected -
"$PROGRAM" compare current proposed words > report
grep -q '^468,559 of 1,000,000 words move' report  # All but 9^6 of them have a č.

# A skipped hyphen after each a leaves all those words in their order.
{ cat current; echo "[skip '-']"; } > skipping
sed 's/a/a-/g' expected > hyphenated
LC_ALL=C sort -r hyphenated | "$PROGRAM" sort skipping | cmp hyphenated -

# Each of half a million headwords has two glosses, which stay in the list's order.
head -n 500000 expected > headwords
awk '{ print $0 "\tø\t" NR; print $0 "\tå\t" NR }' headwords > glossed
{ grep ø glossed | LC_ALL=C sort -r; grep å glossed; } > entries
"$PROGRAM" sort current entries 2> err | cmp glossed -
test ! -s err

# Ten thousand letters are each placed straight after z, which reverses them.
seq 10000 | sed 's/.*/\&z < x&/' > many
"$PROGRAM" explain many > report
"$PROGRAM" consolidate many > joined
echo "&z $(seq 10000 -1 1 | sed 's/^/< x/' | paste -s -d ' ' -)" | cmp - joined

# A very long letter mustn't make a very long word slow to split.
printf '&a < %02000d\n' 0 > long
word=$(printf '%0100000d' 0 | tr 0 a)
printf '%sb\n%s\n' "$word" "$word" > words
printf '%s\n%sb\n' "$word" "$word" > expected
"$PROGRAM" sort long words | cmp expected -
"$PROGRAM" why long "${word}b" "$word" > report
grep -q '^Letter 100001 decides' report
