#!/bin/sh
# The instructor's own examples of steps whose own guides crowd their dots.
set -eu

# Given a symmetry, a budget, a seed and other options, with the words as input.
expect() {
  "$PROGRAM" --symmetry "$1" --steps "$2" --seed "$3" $4 --out lesson > words
  diff - words
}

expect 4 12 262754 '' <<END
Rosette 262754: symmetry 4, in 12 of 12 steps
Mark O in the middle of the sheet, and A about 46 mm above it. Draw the guides lightly, in pencil.
1. Put the compass point on O, open it to A and draw a circle.
2. Rule a line through O and A.
3. Put the compass point on A, open it to P and draw a circle. Do the same from the other solid dot, with the same opening, through the points marked.
4. Rule a line through O and P.
5. Put the compass point on A, open it to P and draw a circle. Do the same from the other 3 solid dots, with the same opening, through the points marked.
6. Put the compass point on A, open it to O and draw a circle. Do the same from the other 3 solid dots, with the same opening, through the points marked.
7. Rule a line through P and Q. Rule 7 more through the other dots, as shown.
8. Put the compass point on P, open it to Q and draw a circle. Do the same from the other 3 solid dots, with the same opening, through the points marked.
9. Put the compass point on P, open it to A and draw a circle. Do the same from the other 3 solid dots, with the same opening, through the points marked.
10. Put the compass point on P, open it to Q and draw a circle. Do the same from the other 3 solid dots, with the same opening, through the points marked.
11. Mark all this step's dots first. Put the compass point on P, open it to Q and draw a circle. Do the same from the other 7 solid dots, with the same opening, through the points marked.
12. Ink the outlines shown, with their 28 petals. Then rub out the guides, and add color.
END

expect 6 9 600965 '' <<END
Rosette 600965: symmetry 6, in 9 of 9 steps
Mark O in the middle of the sheet, and A about 45 mm above it. Draw the guides lightly, in pencil.
1. Put the compass point on O, open it to A and draw a circle.
2. Rule a line through O and A.
3. Put the compass point on A, open it to O and draw a circle. Do the same from the other solid dot, with the same opening, through the points marked.
4. Put the compass point on P, open it to O and draw a circle. Do the same from the other 3 solid dots, with the same opening, through the points marked.
5. Put the compass point on P, open it to O and draw a circle. Do the same from the other 5 solid dots, with the same opening, through the points marked.
6. Put the compass point on O, open it to P and draw a circle.
7. Rule a line through A and P. Rule 11 more through the other dots, as shown.
8. Put the compass point on P, open it to A and draw a circle. Do the same from the other 5 solid dots, with the same opening, through the points marked.
9. Ink the outlines shown, with their 48 petals. Then rub out the guides, and add color.
END

expect 6 9 600965 '--paper 148' <<END
Rosette 600965: symmetry 6, in 9 of 9 steps
Mark O in the middle of the sheet, and A about 29 mm above it. Draw the guides lightly, in pencil.
1. Put the compass point on O, open it to A and draw a circle.
2. Rule a line through O and A.
3. Put the compass point on A, open it to O and draw a circle. Do the same from the other solid dot, with the same opening, through the points marked.
4. Put the compass point on P, open it to O and draw a circle. Do the same from the other 3 solid dots, with the same opening, through the points marked.
5. Put the compass point on P, open it to O and draw a circle. Do the same from the other 5 solid dots, with the same opening, through the points marked.
6. Put the compass point on O, open it to P and draw a circle.
7. Mark all this step's dots first. Rule a line through A and P. Rule 11 more through the other dots, as shown.
8. Put the compass point on P, open it to A and draw a circle. Do the same from the other 5 solid dots, with the same opening, through the points marked.
9. Ink the outlines shown, with their 48 petals. Then rub out the guides, and add color.
END

expect 6 9 600965 '--paper 148 --arcs' <<END
Rosette 600965: symmetry 6, in 9 of 9 steps
Mark O in the middle of the sheet, and A about 29 mm above it. Draw the guides lightly, in pencil.
1. Put the compass point on O, open it to A and draw a circle.
2. Rule a line through O and A, only as far as shown.
3. Put the compass point on A, open it to O and swing the red arc. Keep the opening, and swing the blue arc from the other solid dot.
4. P is where guides of steps 1 and 3 cross. Put the compass point on P, open it to O and swing the red arc. Keep the opening, and swing the 3 blue arcs from the other 3 solid dots.
5. P is where guides of step 4 cross. Put the compass point on P, open it to O and swing the red arc. Keep the opening, and swing the 5 blue arcs from the other 5 solid dots.
6. P is where guides of steps 2 and 3 cross. Put the compass point on O, open it to P and draw a circle.
7. Mark all this step's dots first. P is where guides of steps 4 and 5 cross. Rule a line through A and P, only as far as shown. Rule 11 more through the other dots, as shown.
8. P is where guides of steps 3 and 4 cross. Put the compass point on P, open it to A and swing the red arc. Keep the opening, and swing the 5 blue arcs from the other 5 solid dots.
9. Ink the outlines shown, with their 48 petals. Then rub out the guides, and add color.
END
