Rosette 1035: symmetry 6, in 10 of 10 steps
Mark O in the middle of the sheet, and A about 29 mm above it. Draw the guides lightly, in pencil.
1. Put the compass point on O, open it to A and draw a circle.
2. Rule a line through O and A, only as far as shown.
3. Put the compass point on A, open it to O and draw a circle. Do the same from the other solid dot, with the same opening, through the points marked.
4. P is where guides of steps 2 and 3 cross. Put the compass point on O, open it to P and draw a circle.
5. P is where guides of steps 1 and 3 cross. Put the compass point on P, open it to O and draw a circle. Do the same from the other 3 solid dots, with the same opening, through the points marked.
6. P is where guides of steps 1 and 3 cross. Rule a line through O and P, only as far as shown. Rule 1 more through the other dots, as shown.
7. P is where guides of steps 3 and 5 cross. Put the compass point on P, open it to O and swing the 2 red arcs. Keep the opening, and swing the 10 blue arcs from the other 5 solid dots.
8. P is where guides of steps 4 and 7 cross. Q is where guides of steps 1 and 3 cross. Put the compass point on P, open it to Q and swing the 2 red arcs. Keep the opening, and swing the 22 blue arcs from the other 11 solid dots.
9. P is where guides of steps 2 and 3 cross. Put the compass point on P, open it to O and swing the red arc. Keep the opening, and swing the 5 blue arcs from the other 5 solid dots.
10. Ink the outlines shown, with their 48 petals. Then rub out the guides, and add color.
