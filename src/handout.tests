import ./paper { Paper, a4 }
import ./samples { daisy }

test "the daisy's sheet has the ornament and every step" {
  files = files_of(Drawing(daisy(), a4), :lapis, "Daisy")
  expect files.map(file => file.name).join(" ")
    == "ornament.svg step-01.svg step-02.svg step-03.svg step-04.svg step-05.svg lesson.svg"
  sheet = files[6].contents
  expect sheet.count("translate(") == 6 and sheet.contains("fill=\"#f2c14e\"")
  for number in 1..=5 { expect sheet.contains(">{number}. ") }
}

test "other paper changes the sheet's distance from O to A, and nothing else" {
  (paper, oa_mm) = each<(Paper, Int)>((100, 35), (148, 59), (420, 100))
  var files = files_of(Drawing(daisy(), a4), :lapis, "Daisy")
  expect files[6].contents.count("about 90") == 1
  files[6].contents = files[6].contents.replace("about 90", "about {oa_mm}")
  expect files_of(Drawing(daisy(), paper), :lapis, "Daisy") == files
}

const whole_circles = "draw a circle. Do the same from the other 23 solid dots, with the same opening, through the points marked."

// Every number has as many digits as it could.
test "the longest caption for arcs fits its panel" {
  longest = "15. Mark all this step's dots first. "
    + "P is where guides of steps 11 and 12 cross. "
    + "Q is where guides of steps 13 and 14 cross. "
    + "Put the compass point on P, open it to Q and "
    + each(
      "swing the 17 red arcs. Keep the opening, and swing the 391 blue arcs from the other 23 solid dots.",
      whole_circles,
    )
  expect caption(longest, :small).last() is some(line) and line.text().contains(`y="1226"`)
}

test "the longest caption for whole guides fits its panel" {
  longest = "15. Mark all this step's dots first. Put the compass point on P, open it to Q and "
    + whole_circles
  expect caption(longest, :large).last() is some(line) and line.text().contains(`y="1202"`)
}
