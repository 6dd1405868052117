#!/bin/sh
# Tries the built program, $PROGRAM, on real files and pipes. It runs in an empty folder.
set -eu

printf '&c < č <<< Č\n' > rules
printf 'd\nČ\nč\ncz\n' > words
printf 'cz\nč\nČ\nd\n' > expected
"$PROGRAM" sort rules words | diff expected -
cat words | "$PROGRAM" sort rules | diff expected -

code=0
"$PROGRAM" sort missing words 2> err || code=$?
test "$code" = 2
grep -q 'no such file or folder' err

# This is álgu as a Latin-1 terminal sends it.
latin1=$(printf '\341lgu')
for pair in "$latin1 beana" "beana $latin1"; do
  code=0
  "$PROGRAM" why rules $pair > out 2> err || code=$?
  test "$code" = 2
  test ! -s out
  grep -q "isn't UTF-8" err
done

# U+10FEE1 is a real character too, though it's what that á arrives as.
"$PROGRAM" why rules "$(printf '\364\217\273\241')" b | grep -qF 'b < \U0010FEE1,'

# An entry that's pasted from a list is explained by its headword.
"$PROGRAM" why rules ja jahki > expected
"$PROGRAM" why rules "$(printf 'ja\tog')" jahki 2> err | diff expected -
test ! -s err

# Whatever prints exits with 3 if its output is lost.
if [ -c /dev/full ]; then
  for arguments in 'sort rules words' 'explain rules' 'why rules a b' 'compare rules rules words' \
    'consolidate rules' --help -h help 'help sort' 'why --help'; do
    code=0
    "$PROGRAM" $arguments > /dev/full 2> err || code=$?
    test "$code" = 3 || { echo "$arguments exited with $code"; exit 1; }
    grep -q 'the output is incomplete' err
  done
fi
