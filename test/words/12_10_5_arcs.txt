Rosette 5: symmetry 12, in 10 of 10 steps
Mark O in the middle of the sheet, and A about 45 mm above it. Draw the guides lightly, in pencil.
1. Put the compass point on O, open it to A and draw a circle.
2. Rule a line through O and A, only as far as shown.
3. P is where guides of steps 1 and 2 cross. Put the compass point on A, open it to P and swing the red arc. Keep the opening, and swing the blue arc from the other solid dot.
4. P is where guides of step 3 cross. Rule a line through O and P, only as far as shown.
5. Put the compass point on A, open it to O and swing the 2 red arcs. Keep the opening, and swing the 6 blue arcs from the other 3 solid dots.
6. P is where guides of steps 1 and 5 cross. Put the compass point on P, open it to O and swing the red arc. Keep the opening, and swing the 7 blue arcs from the other 7 solid dots.
7. P is where guides of steps 1 and 5 cross. Q is where guides of steps 4 and 5 cross. Put the compass point on P, open it to Q and swing the 2 red arcs. Keep the opening, and swing the 22 blue arcs from the other 11 solid dots.
8. P is where guides of step 3 cross. Put the compass point on O, open it to P and draw a circle.
9. P is where guides of steps 1 and 2 cross. Q is where guides of steps 1 and 4 cross. Put the compass point on P, open it to Q and swing the 2 red arcs. Keep the opening, and swing the 22 blue arcs from the other 11 solid dots.
10. Ink the outlines shown, with their 84 petals. Then rub out the guides, and add color.
