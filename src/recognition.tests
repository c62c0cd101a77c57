import ./drawing { Drawing }
import ./paper { a4 }
import ./samples { daisy, with_arcs }
import ./wording

test "a file's name is a step's only if it's spelled as a lesson would spell it" {
  expect step_named("step-07.svg") == 7 and step_named("step-12.svg") == 12
  expect step_named(each("step-7.svg", "step-07.png", "07.svg", "step-00.svg", "step-.svg")) is none
}

test "a step that's already in someone's folder is still recognized" {
  saved = """
    <svg xmlns="http://www.w3.org/2000/svg" viewBox="0 0 1000 1260" font-family="Georgia, serif">
    <title>Step 11</title>
    <rect width="1000" height="1260" fill="#fffdf8"/>
    """
  expect is_from_a_lesson("step-11.svg", saved) and not is_from_a_lesson("step-01.svg", saved)
  expect is_from_a_lesson("step-11.svg", saved.replace("1260", "1220"))
}

test "an old ornament or sheet is recognized only under its own name, with a lesson's title" {
  (name, other_name, size) =
    each(("ornament.svg", "lesson.svg", "1000 1000"), ("lesson.svg", "ornament.svg", "3200 6480"))
  saved = """
    <svg xmlns="http://www.w3.org/2000/svg" viewBox="0 0 {size}" font-family="Georgia, serif">
    <title>Rosette 5: symmetry 12, in 12 of 16 steps</title>

    """
  expect is_from_a_lesson(name, saved) and not is_from_a_lesson(other_name, saved)
  expect not is_from_a_lesson(name, saved.replace("Rosette 5", each("Rosette ", "Rosette for Ann")))
  for size_kept in 0..saved.size { expect not is_from_a_lesson(name, saved.bytes[..size_kept]) }
}

test "every file of a lesson is recognized, whatever its numbers" (budget: Int, seed: Int) {
  lesson = daisy()
  drawing = each(Drawing(lesson, a4), with_arcs(Drawing(lesson, a4)))
  for file in handout.files_of(drawing, :lapis, wording.title(lesson, budget, seed)) {
    expect is_from_a_lesson(file.name, file.contents)
  }
}

test "a step past the longest lesson is judged by its header, but not by its name alone" {
  expect is_used_by_some_lesson("step-16.svg") and not is_used_by_some_lesson("step-17.svg")
  expect has_lesson_pattern("step-17.svg")
  expect is_from_a_lesson("step-17.svg", header("1000 1260", "Step 17"))
}
