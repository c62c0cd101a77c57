#!/bin/sh
# The instructor's own examples of lessons on other paper, and paper that's too small.
set -eu

# Given a symmetry, a budget, a seed and other options, with the words as input.
expect() {
  "$PROGRAM" --symmetry "$1" --steps "$2" --seed "$3" $4 --out lesson > words
  diff - words
}

expect 6 10 1035 '--paper 148' <<END
Rosette 1035: symmetry 6, in 10 of 10 steps
Mark O in the middle of the sheet, and A about 29 mm above it. Draw the guides lightly, in pencil.
1. Put the compass point on O, open it to A and draw a circle.
2. Rule a line through O and A.
3. Put the compass point on A, open it to O and draw a circle. Do the same from the other solid dot, with the same opening, through the points marked.
4. Put the compass point on O, open it to P and draw a circle.
5. Put the compass point on P, open it to O and draw a circle. Do the same from the other 3 solid dots, with the same opening, through the points marked.
6. Rule a line through O and P. Rule 1 more through the other dots, as shown.
7. Put the compass point on P, open it to O and draw a circle. Do the same from the other 5 solid dots, with the same opening, through the points marked.
8. Put the compass point on P, open it to Q and draw a circle. Do the same from the other 11 solid dots, with the same opening, through the points marked.
9. Put the compass point on P, open it to O and draw a circle. Do the same from the other 5 solid dots, with the same opening, through the points marked.
10. Ink the outlines shown, with their 48 petals. Then rub out the guides, and add color.
END

expect 6 10 1035 '--paper 148 --arcs' <<END
Rosette 1035: symmetry 6, in 10 of 10 steps
Mark O in the middle of the sheet, and A about 29 mm above it. Draw the guides lightly, in pencil.
1. Put the compass point on O, open it to A and draw a circle.
2. Rule a line through O and A, only as far as shown.
3. Put the compass point on A, open it to O and draw a circle. Do the same from the other solid dot, with the same opening, through the points marked.
4. P is where guides of steps 2 and 3 cross. Put the compass point on O, open it to P and draw a circle.
5. P is where guides of steps 1 and 3 cross. Put the compass point on P, open it to O and draw a circle. Do the same from the other 3 solid dots, with the same opening, through the points marked.
6. P is where guides of steps 1 and 3 cross. Rule a line through O and P, only as far as shown. Rule 1 more through the other dots, as shown.
7. P is where guides of steps 3 and 5 cross. Put the compass point on P, open it to O and swing the 2 red arcs. Keep the opening, and swing the 10 blue arcs from the other 5 solid dots.
8. P is where guides of steps 4 and 7 cross. Q is where guides of steps 1 and 3 cross. Put the compass point on P, open it to Q and swing the 2 red arcs. Keep the opening, and swing the 22 blue arcs from the other 11 solid dots.
9. P is where guides of steps 2 and 3 cross. Put the compass point on P, open it to O and swing the red arc. Keep the opening, and swing the 5 blue arcs from the other 5 solid dots.
10. Ink the outlines shown, with their 48 petals. Then rub out the guides, and add color.
END

expect 4 9 7 '--paper 100 --arcs' <<END
Rosette 7: symmetry 4, in 9 of 9 steps
Mark O in the middle of the sheet, and A about 18 mm above it. Draw the guides lightly, in pencil.
1. Put the compass point on O, open it to A and draw a circle.
2. Rule a line through O and A, only as far as shown.
3. P is where guides of steps 1 and 2 cross. Put the compass point on A, open it to P and swing the red arc. Keep the opening, and swing the blue arc from the other solid dot.
4. P is where guides of step 3 cross. Rule a line through O and P, only as far as shown.
5. P is where guides of steps 1 and 4 cross. Put the compass point on A, open it to P and swing the red arc. Keep the opening, and swing the 3 blue arcs from the other 3 solid dots.
6. P is where guides of steps 1 and 4 cross. Q is where guides of steps 1 and 4 cross. Put the compass point on P, open it to Q and swing the red arc. Keep the opening, and swing the blue arc from the other solid dot.
7. P is where guides of step 5 cross. Put the compass point on P, open it to O and swing the red arc. Keep the opening, and swing the 3 blue arcs from the other 3 solid dots.
8. P is where guides of step 3 cross. Q is where guides of step 5 cross. Rule a line through P and Q, only as far as shown. Rule 7 more through the other dots, as shown.
9. Ink the outlines shown, with their 28 petals. Then rub out the guides, and add color.
END

expect 4 6 198833 '--paper 127' <<END
Rosette 198833: symmetry 4, in 6 of 6 steps
Mark O in the middle of the sheet, and A about 28 mm above it. Draw the guides lightly, in pencil.
1. Put the compass point on O, open it to A and draw a circle.
2. Rule a line through O and A.
3. Put the compass point on A, open it to P and draw a circle. Do the same from the other solid dot, with the same opening, through the points marked.
4. Put the compass point on O, open it to P and draw a circle.
5. Put the compass point on P, open it to O and draw a circle. Do the same from the other 3 solid dots, with the same opening, through the points marked.
6. Ink the outlines shown, with their 12 petals. Then rub out the guides, and add color.
END

expect 6 5 1 '--paper 297' <<END
Rosette 1: symmetry 6, in 5 of 5 steps
Mark O in the middle of the sheet, and A about 66 mm above it. Draw the guides lightly, in pencil.
1. Put the compass point on O, open it to A and draw a circle.
2. Rule a line through O and A.
3. Put the compass point on A, open it to O and draw a circle. Do the same from the other solid dot, with the same opening, through the points marked.
4. Put the compass point on P, open it to O and draw a circle. Do the same from the other 3 solid dots, with the same opening, through the points marked.
5. Ink the outlines shown, with their 18 petals. Then rub out the guides, and add color.
END

expect 12 10 5 '--paper 420 --arcs' <<END
Rosette 5: symmetry 12, in 10 of 10 steps
Mark O in the middle of the sheet, and A about 50 mm above it. Draw the guides lightly, in pencil.
1. Put the compass point on O, open it to A and draw a circle.
2. Rule a line through O and A, only as far as shown.
3. P is where guides of steps 1 and 2 cross. Put the compass point on A, open it to P and swing the red arc. Keep the opening, and swing the blue arc from the other solid dot.
4. P is where guides of step 3 cross. Rule a line through O and P, only as far as shown.
5. Put the compass point on A, open it to O and swing the 2 red arcs. Keep the opening, and swing the 6 blue arcs from the other 3 solid dots.
6. P is where guides of steps 1 and 5 cross. Put the compass point on P, open it to O and swing the red arc. Keep the opening, and swing the 7 blue arcs from the other 7 solid dots.
7. P is where guides of steps 1 and 5 cross. Q is where guides of steps 4 and 5 cross. Put the compass point on P, open it to Q and swing the 2 red arcs. Keep the opening, and swing the 22 blue arcs from the other 11 solid dots.
8. P is where guides of step 3 cross. Put the compass point on O, open it to P and draw a circle.
9. P is where guides of steps 1 and 2 cross. Q is where guides of steps 1 and 4 cross. Put the compass point on P, open it to Q and swing the 2 red arcs. Keep the opening, and swing the 22 blue arcs from the other 11 solid dots.
10. Ink the outlines shown, with their 84 petals. Then rub out the guides, and add color.
END

# At OA = 50 mm, a point of this one is 2.1 mm from another crossing. So OA has to be 48 mm.
tight() { "$PROGRAM" --symmetry 12 --steps 10 --seed 73989 "$@"; }

cp -R lesson before
for options in '--paper 148 --out fresh' '--paper 196 --arcs --out lesson'; do
  status=0
  tight $options > words 2> message || status=$?
  test $status = 2
  test ! -s words
  grep -q 'number 73989 needs paper of at least 197 mm' message
done
test ! -e fresh
diff -r before lesson

tight --paper 197 --out least | grep -q 'A about 48 mm above'
tight --paper 210 --out a4 > a4.txt
tight --out default | diff - a4.txt
diff -r default a4
diff -r -x lesson.svg least a4
sed 's/about 48/about 50/' least/lesson.svg | diff - a4/lesson.svg

expect 12 10 73989 '--paper 197 --arcs' <<END
Rosette 73989: symmetry 12, in 10 of 10 steps
Mark O in the middle of the sheet, and A about 48 mm above it. Draw the guides lightly, in pencil.
1. Put the compass point on O, open it to A and draw a circle.
2. Rule a line through O and A, only as far as shown.
3. P is where guides of steps 1 and 2 cross. Put the compass point on A, open it to P and swing the 2 red arcs. Keep the opening, and swing the 2 blue arcs from the other solid dot.
4. P is where guides of step 3 cross. Rule a line through O and P, only as far as shown.
5. Put the compass point on A, open it to O and swing the 4 red arcs. Keep the opening, and swing the 12 blue arcs from the other 3 solid dots.
6. P is where guides of step 3 cross. Rule a line through A and P, only as far as shown. Rule 11 more through the other dots, as shown.
7. P is where guides of step 6 cross. Put the compass point on A, open it to P and swing the 2 red arcs. Keep the opening, and swing the 12 blue arcs from the other 7 solid dots.
8. P is where guides of step 3 cross. Q is where guides of step 7 cross. Put the compass point on P, open it to Q and swing the red arc. Keep the opening, and swing the 11 blue arcs from the other 11 solid dots.
9. P is where guides of step 3 cross. Put the compass point on P, open it to O and swing the red arc. Keep the opening, and swing the 11 blue arcs from the other 11 solid dots.
10. Ink the outlines shown, with their 60 petals. Then rub out the guides, and add color.
END
test "$(cat lesson/*.svg | cksum)" = '113547479 113982'
