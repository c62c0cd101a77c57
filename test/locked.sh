#!/bin/sh
# A picture that's locked against removal stops a save, and the earlier lesson stays whole.
set -eu
. "$(dirname "$0")/helpers.sh"

save lesson 6 7 2
cp -R lesson before

# The new lesson has a step 5 and no step 7.
for locked in step-05.svg step-07.svg; do
  chattr +i lesson/$locked 2> /dev/null || { echo "skipped: files can't be locked here"; exit 0; }
  try_saving lesson 6 5 1
  chattr -i lesson/$locked
  expect_refusal 1 "$locked\": access is denied$"
  diff -r before lesson
done
