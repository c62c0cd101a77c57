Rosette 294182: symmetry 4, in 11 of 13 steps
Mark O in the middle of the sheet, and A about 31 mm above it. Draw the guides lightly, in pencil.
1. Put the compass point on O, open it to A and draw a circle.
2. Rule a line through O and A.
3. Put the compass point on A, open it to P and draw a circle. Do the same from the other solid dot, with the same opening, through the points marked.
4. Rule a line through O and P.
5. Put the compass point on P, open it to Q and draw a circle. Do the same from the other solid dot, with the same opening, through the points marked.
6. Put the compass point on P, open it to A and draw a circle. Do the same from the other 3 solid dots, with the same opening, through the points marked.
7. Put the compass point on P, open it to O and draw a circle. Do the same from the other 3 solid dots, with the same opening, through the points marked.
8. Put the compass point on A, open it to P and draw a circle. Do the same from the other 3 solid dots, with the same opening, through the points marked.
9. Put the compass point on P, open it to O and draw a circle. Do the same from the other 3 solid dots, with the same opening, through the points marked.
10. Put the compass point on P, open it to Q and draw a circle. Do the same from the other 3 solid dots, with the same opening, through the points marked.
11. Ink the outlines shown, with their 28 petals. Then rub out the guides, and add color.
