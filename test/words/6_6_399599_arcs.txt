Rosette 399599: symmetry 6, in 6 of 6 steps
Mark O in the middle of the sheet, and A about 57 mm above it. Draw the guides lightly, in pencil.
1. Put the compass point on O, open it to A and draw a circle.
2. Rule a line through O and A, only as far as shown.
3. Put the compass point on A, open it to O and swing the red arc. Keep the opening, and swing the blue arc from the other solid dot.
4. P is where guides of steps 1 and 3 cross. Put the compass point on P, open it to O and swing the red arc. Keep the opening, and swing the 3 blue arcs from the other 3 solid dots.
5. P is where guides of steps 1 and 3 cross. Put the compass point on P, open it to A and swing the red arc. Keep the opening, and swing the 5 blue arcs from the other 5 solid dots.
6. Ink the outlines shown, with their 30 petals. Then rub out the guides, and add color.
