Rosette 73989: symmetry 12, in 10 of 10 steps
Mark O in the middle of the sheet, and A about 48 mm above it. Draw the guides lightly, in pencil.
1. Put the compass point on O, open it to A and draw a circle.
2. Rule a line through O and A, only as far as shown.
3. P is where guides of steps 1 and 2 cross. Put the compass point on A, open it to P and swing the 2 red arcs. Keep the opening, and swing the 2 blue arcs from the other solid dot.
4. P is where guides of step 3 cross. Rule a line through O and P, only as far as shown.
5. Put the compass point on A, open it to O and swing the 4 red arcs. Keep the opening, and swing the 12 blue arcs from the other 3 solid dots.
6. P is where guides of step 3 cross. Rule a line through A and P, only as far as shown. Rule 11 more through the other dots, as shown.
7. P is where guides of step 6 cross. Put the compass point on A, open it to P and swing the 2 red arcs. Keep the opening, and swing the 12 blue arcs from the other 7 solid dots.
8. P is where guides of step 3 cross. Q is where guides of step 7 cross. Put the compass point on P, open it to Q and swing the red arc. Keep the opening, and swing the 11 blue arcs from the other 11 solid dots.
9. P is where guides of step 3 cross. Put the compass point on P, open it to O and swing the red arc. Keep the opening, and swing the 11 blue arcs from the other 11 solid dots.
10. Ink the outlines shown, with their 60 petals. Then rub out the guides, and add color.
