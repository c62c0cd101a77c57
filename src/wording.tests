import ./samples { daisy }

test "the daisy's lesson, in words" {
  expect summary(daisy(), title(daisy(), 8, 3)).lines() == [
    "Rosette 3: symmetry 6, in 5 of 8 steps",
    "Mark O in the middle of the sheet, and A about 90 mm above it. Draw the guides lightly, in pencil.",
    "1. Put the compass point on O, open it to A and draw a circle.",
    "2. Rule a line through O and A.",
    "3. Put the compass point on A, open it to O and draw a circle. Do the same from the other solid dot, with the same opening, through the points marked.",
    "4. Put the compass point on P, open it to O and draw a circle. Do the same from the other 3 solid dots, with the same opening, through the points marked.",
    "5. Ink the outlines shown, with their 6 petals. Then rub out the guides, and add color.",
  ]
}

test "wrapping fills each line and loses no word" {
  expect wrap("Rule a line through O and A.", 11) == ["Rule a line", "through O", "and A."]
}
