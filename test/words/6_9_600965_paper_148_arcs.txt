Rosette 600965: symmetry 6, in 9 of 9 steps
Mark O in the middle of the sheet, and A about 29 mm above it. Draw the guides lightly, in pencil.
1. Put the compass point on O, open it to A and draw a circle.
2. Rule a line through O and A, only as far as shown.
3. Put the compass point on A, open it to O and swing the red arc. Keep the opening, and swing the blue arc from the other solid dot.
4. P is where guides of steps 1 and 3 cross. Put the compass point on P, open it to O and swing the red arc. Keep the opening, and swing the 3 blue arcs from the other 3 solid dots.
5. P is where guides of step 4 cross. Put the compass point on P, open it to O and swing the red arc. Keep the opening, and swing the 5 blue arcs from the other 5 solid dots.
6. P is where guides of steps 2 and 3 cross. Put the compass point on O, open it to P and draw a circle.
7. Mark all this step's dots first. P is where guides of steps 4 and 5 cross. Rule a line through A and P, only as far as shown. Rule 11 more through the other dots, as shown.
8. P is where guides of steps 3 and 4 cross. Put the compass point on P, open it to A and swing the red arc. Keep the opening, and swing the 5 blue arcs from the other 5 solid dots.
9. Ink the outlines shown, with their 48 petals. Then rub out the guides, and add color.
