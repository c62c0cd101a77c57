import ./samples { daisy }

test "the daisy's sheet has the ornament and every step" {
  files = files_of(daisy(), :lapis, "Daisy")
  expect files.map(file => file.name).join(" ")
    == "ornament.svg step-01.svg step-02.svg step-03.svg step-04.svg step-05.svg lesson.svg"
  sheet = files[6].contents
  expect sheet.count("translate(") == 6 and sheet.contains("fill=\"#f2c14e\"")
  for number in 1..=5 { expect sheet.contains(">{number}. ") }
}

test "only the names that steps are given count as theirs" {
  expect step_named("step-07.svg") == 7 and step_named("step-12.svg") == 12
  expect step_named(each("step-7.svg", "step-07.png", "07.svg", "step-00.svg", "step-.svg")) is none
}

test "a step that's already in someone's folder is still recognized" {
  saved = """
    <svg xmlns="http://www.w3.org/2000/svg" viewBox="0 0 1000 1260" font-family="Georgia, serif">
    <title>Step 11</title>
    <rect width="1000" height="1260" fill="#fffdf8"/>
    """
  expect is_picture_of_step(11, saved) and not is_picture_of_step(1, saved)
}
