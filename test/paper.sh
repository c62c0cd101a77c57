#!/bin/sh
# Paper that's too small is refused and changes nothing, and other paper changes only the size.
set -eu
. "$(dirname "$0")/helpers.sh"

# At OA = 50 mm, a point of this one is 2.1 mm from another crossing. So OA has to be 48 mm.
tight='12 10 73989'
crowded='number 73989 needs paper of at least 197 mm.*under 2 mm from another crossing'

try_saving fresh $tight --paper 148
expect_refusal 2 "$crowded"
test ! -e fresh

save lesson 6 5 1
cp -R lesson before
for options in '--paper 196' '--paper 196 --arcs'; do
  try_saving lesson $tight $options
  expect_refusal 2 "$crowded"
  diff -r before lesson
done

# This one has a circle that's too small for the compass.
for options in '--paper 100' '--paper 137 --arcs'; do
  try_saving fresh 4 13 294182 $options
  expect_refusal 2 'number 294182 needs paper of at least 138 mm.*radius would be under 5 mm'
  test ! -e fresh
done

# The default paper is A4.
save a4 $tight --paper 210
mv words a4.txt
save default $tight
diff a4.txt words
diff -r a4 default

# On the least paper, the files differ only in the distance from O to A.
save least $tight --paper 197
grep -q 'A about 48 mm above' words
diff -r -x lesson.svg least a4
sed 's/about 48/about 50/' least/lesson.svg | diff - a4/lesson.svg
