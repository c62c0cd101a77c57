import ./paper { Paper, a4 }
import ./samples { daisy, with_arcs }

test "the daisy's sheet has the ornament and every step" {
  files = files_of(Drawing(daisy(), a4), :lapis, "Daisy")
  expect files.map(file => file.name).join(" ")
    == "ornament.svg step-01.svg step-02.svg step-03.svg step-04.svg step-05.svg lesson.svg"
  sheet = files[6].contents
  expect sheet.count("translate(") == 6 and sheet.contains("fill=\"#f2c14e\"")
  for number in 1..=5 { expect sheet.contains(">{number}. ") }
}

test "other paper changes the sheet's distance from O to A, and nothing else" {
  (paper, oa_mm) = each<(Paper, Int)>((100, 35), (148, 59), (420, 100))
  var files = files_of(Drawing(daisy(), a4), :lapis, "Daisy")
  expect files[6].contents.count("about 90") == 1
  files[6].contents = files[6].contents.replace("about 90", "about {oa_mm}")
  expect files_of(Drawing(daisy(), paper), :lapis, "Daisy") == files
}

const whole_circles = "draw a circle. Do the same from the other 23 solid dots, with the same opening, through the points marked."

// Every number has as many digits as it could.
test "the longest caption for arcs fits its panel" {
  longest = "15. Mark all this step's dots first. "
    + "P is where guides of steps 11 and 12 cross. "
    + "Q is where guides of steps 13 and 14 cross. "
    + "Put the compass point on P, open it to Q and "
    + each(
      "swing the 17 red arcs. Keep the opening, and swing the 391 blue arcs from the other 23 solid dots.",
      whole_circles,
    )
  expect caption(longest, :small).last() is some(line) and line.text().contains(`y="1226"`)
}

test "so does the longest for whole guides" {
  longest = "15. Mark all this step's dots first. Put the compass point on P, open it to Q and "
    + whole_circles
  expect caption(longest, :large).last() is some(line) and line.text().contains(`y="1202"`)
}

test "only the names that steps are given count as theirs" {
  expect step_named("step-07.svg") == 7 and step_named("step-12.svg") == 12
  expect step_named(each("step-7.svg", "step-07.png", "07.svg", "step-00.svg", "step-.svg")) is none
}

test "a step that's already in someone's folder is still recognized" {
  saved = """
    <svg xmlns="http://www.w3.org/2000/svg" viewBox="0 0 1000 1260" font-family="Georgia, serif">
    <title>Step 11</title>
    <rect width="1000" height="1260" fill="#fffdf8"/>
    """
  expect is_from_a_lesson("step-11.svg", saved) and not is_from_a_lesson("step-01.svg", saved)
  expect is_from_a_lesson("step-11.svg", saved.replace("1260", "1220"))  // The first were shorter.
}

test "so are an ornament and a sheet, under their own names and with a lesson's title" {
  (name, other_name, size) =
    each(("ornament.svg", "lesson.svg", "1000 1000"), ("lesson.svg", "ornament.svg", "3200 6480"))
  saved = """
    <svg xmlns="http://www.w3.org/2000/svg" viewBox="0 0 {size}" font-family="Georgia, serif">
    <title>Rosette 5: symmetry 12, in 12 of 16 steps</title>

    """
  expect is_from_a_lesson(name, saved) and not is_from_a_lesson(other_name, saved)
  expect not is_from_a_lesson(name, saved.replace("Rosette 5", each("Rosette ", "Rosette for Ann")))
  for size_kept in 0..saved.size { expect not is_from_a_lesson(name, saved.bytes[..size_kept]) }
}

test "every file of a lesson is recognized, whatever its numbers" (budget: Int, seed: Int) {
  lesson = daisy()
  drawing = each(Drawing(lesson, a4), with_arcs(Drawing(lesson, a4)))
  for file in files_of(drawing, :lapis, wording.title(lesson, budget, seed)) {
    expect is_from_a_lesson(file.name, file.contents)
  }
}
