#!/bin/sh
# A picture that's locked against removal stops a save, and the earlier lesson stays whole.
set -eu

"$PROGRAM" --steps 7 --seed 2 --out lesson > /dev/null
cp -R lesson before

# The new lesson has a step 5 and no step 7.
for locked in step-05.svg step-07.svg; do
  chattr +i lesson/$locked 2> /dev/null || { echo "skipped: files can't be locked here"; exit 0; }
  status=0
  "$PROGRAM" --steps 5 --seed 1 --out lesson > words 2> message || status=$?
  chattr -i lesson/$locked
  test $status = 1
  test ! -s words
  grep -q "$locked\": access is denied$" message
  diff -r before lesson
done
