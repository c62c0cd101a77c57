Rosette 1: symmetry 6, in 5 of 5 steps
Mark O in the middle of the sheet, and A about 45 mm above it. Draw the guides lightly, in pencil.
1. Put the compass point on O, open it to A and draw a circle.
2. Rule a line through O and A, only as far as shown.
3. Put the compass point on A, open it to O and draw a circle. Do the same from the other solid dot, with the same opening, through the points marked.
4. P is where guides of steps 1 and 3 cross. Put the compass point on P, open it to O and draw a circle. Do the same from the other 3 solid dots, with the same opening, through the points marked.
5. Ink the outlines shown, with their 18 petals. Then rub out the guides, and add color.
