Rosette 7: symmetry 4, in 9 of 9 steps
Mark O in the middle of the sheet, and A about 18 mm above it. Draw the guides lightly, in pencil.
1. Put the compass point on O, open it to A and draw a circle.
2. Rule a line through O and A, only as far as shown.
3. P is where guides of steps 1 and 2 cross. Put the compass point on A, open it to P and swing the red arc. Keep the opening, and swing the blue arc from the other solid dot.
4. P is where guides of step 3 cross. Rule a line through O and P, only as far as shown.
5. P is where guides of steps 1 and 4 cross. Put the compass point on A, open it to P and swing the red arc. Keep the opening, and swing the 3 blue arcs from the other 3 solid dots.
6. P is where guides of steps 1 and 4 cross. Q is where guides of steps 1 and 4 cross. Put the compass point on P, open it to Q and swing the red arc. Keep the opening, and swing the blue arc from the other solid dot.
7. P is where guides of step 5 cross. Put the compass point on P, open it to O and swing the red arc. Keep the opening, and swing the 3 blue arcs from the other 3 solid dots.
8. P is where guides of step 3 cross. Q is where guides of step 5 cross. Rule a line through P and Q, only as far as shown. Rule 7 more through the other dots, as shown.
9. Ink the outlines shown, with their 28 petals. Then rub out the guides, and add color.
