#!/bin/sh
# The instructor's own examples of rings that ran together. Only their colors may change.
set -eu

fill_of() { grep '<path' lesson/ornament.svg | sed -n "$1"'s/.*fill=//p'; }

# Given a symmetry, a budget, a seed, two outlines' numbers and the checksum of all but the fills.
expect_apart() {
  "$PROGRAM" --symmetry "$1" --steps "$2" --seed "$3" --out lesson > words
  test "$(fill_of "$4")" != "$(fill_of "$5")" || { echo "two rings of $1/$2/$3 clash"; exit 1; }
  test "$(cat lesson/*.svg | sed 's/Z" fill="#[0-9a-f]*"/Z"/' | cksum)" = "$6"
}

expect_apart 4 12 456767 2 34 '3007239612 63473'
expect_apart 6 8 543017 2 38 '2778858655 49069'
expect_apart 4 8 865390 5 33 '4110160379 43601'
diff - words <<END
Rosette 865390: symmetry 4, in 8 of 8 steps
Mark O in the middle of the sheet, and A about 50 mm above it. Draw the guides lightly, in pencil.
1. Put the compass point on O, open it to A and draw a circle.
2. Rule a line through O and A.
3. Put the compass point on A, open it to P and draw a circle. Do the same from the other solid dot, with the same opening, through the points marked.
4. Rule a line through O and P.
5. Put the compass point on O, open it to P and draw a circle.
6. Put the compass point on P, open it to O and draw a circle. Do the same from the other 3 solid dots, with the same opening, through the points marked.
7. Put the compass point on P, open it to O and draw a circle. Do the same from the other 7 solid dots, with the same opening, through the points marked.
8. Ink the outlines shown, with their 32 petals. Then rub out the guides, and add color.
END

# Two rings of one color meet at a point here, and soon part. That's no clash, so nothing changes.
"$PROGRAM" --symmetry 6 --steps 9 --seed 600965 --out lesson > words
test "$(cat lesson/*.svg | cksum)" = '113251324 59157'
