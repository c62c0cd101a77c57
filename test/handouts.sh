#!/bin/sh
# These numbers are on handouts, and their lessons have no fault, so they must never change.
set -eu

# Given a symmetry, a budget, a seed and the checksum of the files, with the words as input.
expect() {
  "$PROGRAM" --symmetry "$1" --steps "$2" --seed "$3" --out lesson > words
  diff - words
  test "$(cat lesson/*.svg | cksum)" = "$4" || { echo "the files of $1/$2/$3 changed"; exit 1; }
}

expect 6 5 1 '3636355240 22070' <<END
Rosette 1: symmetry 6, in 5 of 5 steps
Mark O in the middle of the sheet, and A about 45 mm above it. Draw the guides lightly, in pencil.
1. Put the compass point on O, open it to A and draw a circle.
2. Rule a line through O and A.
3. Put the compass point on A, open it to O and draw a circle. Do the same from the other solid dot, with the same opening, through the points marked.
4. Put the compass point on P, open it to O and draw a circle. Do the same from the other 3 solid dots, with the same opening, through the points marked.
5. Ink the outlines shown, with their 18 petals. Then rub out the guides, and add color.
END

# A student who kept the compass's opening could skip some of these guides.
expect 12 10 1023 '1054803752 96621' <<END
Rosette 1023: symmetry 12, in 10 of 10 steps
Mark O in the middle of the sheet, and A about 45 mm above it. Draw the guides lightly, in pencil.
1. Put the compass point on O, open it to A and draw a circle.
2. Rule a line through O and A.
3. Put the compass point on A, open it to P and draw a circle. Do the same from the other solid dot, with the same opening, through the points marked.
4. Rule a line through O and P.
5. Put the compass point on A, open it to O and draw a circle. Do the same from the other 3 solid dots, with the same opening, through the points marked.
6. Put the compass point on P, open it to O and draw a circle. Do the same from the other 7 solid dots, with the same opening, through the points marked.
7. Put the compass point on P, open it to Q and draw a circle. Do the same from the other 7 solid dots, with the same opening, through the points marked.
8. Rule a line through P and Q. Rule 11 more through the other dots, as shown.
9. Put the compass point on A, open it to P and draw a circle. Do the same from the other 11 solid dots, with the same opening, through the points marked.
10. Ink the outlines shown, with their 84 petals. Then rub out the guides, and add color.
END

# In each of these, a point of step 8 is just 2.1 mm from another crossing.
expect 12 10 73989 '3894242759 83372' <<END
Rosette 73989: symmetry 12, in 10 of 10 steps
Mark O in the middle of the sheet, and A about 50 mm above it. Draw the guides lightly, in pencil.
1. Put the compass point on O, open it to A and draw a circle.
2. Rule a line through O and A.
3. Put the compass point on A, open it to P and draw a circle. Do the same from the other solid dot, with the same opening, through the points marked.
4. Rule a line through O and P.
5. Put the compass point on A, open it to O and draw a circle. Do the same from the other 3 solid dots, with the same opening, through the points marked.
6. Rule a line through A and P. Rule 11 more through the other dots, as shown.
7. Put the compass point on A, open it to P and draw a circle. Do the same from the other 7 solid dots, with the same opening, through the points marked.
8. Put the compass point on P, open it to Q and draw a circle. Do the same from the other 11 solid dots, with the same opening, through the points marked.
9. Put the compass point on P, open it to O and draw a circle. Do the same from the other 11 solid dots, with the same opening, through the points marked.
10. Ink the outlines shown, with their 60 petals. Then rub out the guides, and add color.
END

# This one's colors aren't those that it first had, which clashed.
expect 4 12 456767 '2042839998 64703' <<END
Rosette 456767: symmetry 4, in 11 of 12 steps
Mark O in the middle of the sheet, and A about 46 mm above it. Draw the guides lightly, in pencil.
1. Put the compass point on O, open it to A and draw a circle.
2. Rule a line through O and A.
3. Put the compass point on A, open it to P and draw a circle. Do the same from the other solid dot, with the same opening, through the points marked.
4. Rule a line through O and P.
5. Put the compass point on P, open it to Q and draw a circle. Do the same from the other solid dot, with the same opening, through the points marked.
6. Put the compass point on P, open it to O and draw a circle. Do the same from the other 3 solid dots, with the same opening, through the points marked.
7. Put the compass point on P, open it to O and draw a circle. Do the same from the other 7 solid dots, with the same opening, through the points marked.
8. Rule a line through A and P. Rule 3 more through the other dots, as shown.
9. Put the compass point on O, open it to P and draw a circle.
10. Put the compass point on P, open it to O and draw a circle. Do the same from the other 7 solid dots, with the same opening, through the points marked.
11. Ink the outlines shown, with their 40 petals. Then rub out the guides, and add color.
END

expect 6 10 -7 '778360445 59540' <<END
Rosette -7: symmetry 6, in 10 of 10 steps
Mark O in the middle of the sheet, and A about 51 mm above it. Draw the guides lightly, in pencil.
1. Put the compass point on O, open it to A and draw a circle.
2. Rule a line through O and A.
3. Put the compass point on A, open it to O and draw a circle. Do the same from the other solid dot, with the same opening, through the points marked.
4. Put the compass point on P, open it to O and draw a circle. Do the same from the other 3 solid dots, with the same opening, through the points marked.
5. Rule a line through P and Q. Rule 5 more through the other dots, as shown.
6. Put the compass point on P, open it to Q and draw a circle. Do the same from the other 5 solid dots, with the same opening, through the points marked.
7. Put the compass point on P, open it to O and draw a circle.
8. Put the compass point on O, open it to P and draw a circle.
9. Put the compass point on P, open it to Q and draw a circle. Do the same from the other 11 solid dots, with the same opening, through the points marked.
10. Ink the outlines shown, with their 36 petals. Then rub out the guides, and add color.
END

expect 6 1005 385322 '4007273017 62737' <<END
Rosette 385322: symmetry 6, in 11 of 1005 steps
Mark O in the middle of the sheet, and A about 45 mm above it. Draw the guides lightly, in pencil.
1. Put the compass point on O, open it to A and draw a circle.
2. Rule a line through O and A.
3. Put the compass point on A, open it to O and draw a circle. Do the same from the other solid dot, with the same opening, through the points marked.
4. Put the compass point on P, open it to O and draw a circle. Do the same from the other 3 solid dots, with the same opening, through the points marked.
5. Put the compass point on O, open it to P and draw a circle.
6. Put the compass point on P, open it to Q and draw a circle. Do the same from the other 5 solid dots, with the same opening, through the points marked.
7. Put the compass point on P, open it to O and draw a circle. Do the same from the other 5 solid dots, with the same opening, through the points marked.
8. Put the compass point on A, open it to P and draw a circle. Do the same from the other 5 solid dots, with the same opening, through the points marked.
9. Put the compass point on O, open it to P and draw a circle.
10. Put the compass point on P, open it to O and draw a circle. Do the same from the other 5 solid dots, with the same opening, through the points marked.
11. Ink the outlines shown, with their 42 petals. Then rub out the guides, and add color.
END
