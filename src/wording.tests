import math { tau }
import ./invention { invent }
import ./paper { Paper, a4 }
import ./petals { Edge }
import ./samples { Slack, daisy, quick_lesson, with_arcs }
import ./student
import ./symmetry { Symmetry }

test "the daisy's lesson spells out each step" {
  expect summary(Drawing(daisy(), a4), title(daisy(), 8, 3)).lines() == [
    "Rosette 3: symmetry 6, in 5 of 8 steps",
    "Mark O in the middle of the sheet, and A about 90 mm above it. Draw the guides lightly, in pencil.",
    "1. Put the compass point on O, open it to A and draw a circle.",
    "2. Rule a line through O and A.",
    "3. Put the compass point on A, open it to O and draw a circle. Do the same from the other solid dot, with the same opening, through the points marked.",
    "4. Put the compass point on P, open it to O and draw a circle. Do the same from the other 3 solid dots, with the same opening, through the points marked.",
    "5. Ink the outlines shown, with their 6 petals. Then rub out the guides, and add color.",
  ]
}

test "the daisy's lesson with arcs says where P is, and counts the arcs" {
  expect summary(with_arcs(Drawing(daisy(), a4)), "Daisy").lines() == [
    "Daisy",
    "Mark O in the middle of the sheet, and A about 90 mm above it. Draw the guides lightly, in pencil.",
    "1. Put the compass point on O, open it to A and draw a circle.",
    "2. Rule a line through O and A, only as far as shown.",
    "3. Put the compass point on A, open it to O and swing the red arc. Keep the opening, and swing the blue arc from the other solid dot.",
    "4. P is where guides of steps 1 and 3 cross. Put the compass point on P, open it to O and swing the red arc. Keep the opening, and swing the 3 blue arcs from the other 3 solid dots.",
    "5. Ink the outlines shown, with their 6 petals. Then rub out the guides, and add color.",
  ]
}

test "a whole circle counts as one arc, in a step that has others" {
  (whole, red, blue) = each((0, "red arc", "2 blue arcs"), (1, "2 red arcs", "blue arc"))
  lesson = daisy()
  strokes = lesson.steps[2].strokes
  var drawing = Drawing(lesson, a4)
  drawing.pencil = :pieces([
    Edge { curve: strokes[whole].curve, start: 0.0, end: tau },
    Edge { curve: strokes[1 - whole].curve, start: 0.0, end: 1.0 },
    Edge { curve: strokes[1 - whole].curve, start: 2.0, end: 3.0 },
  ])

  expect instruction(drawing, 2)
    == "Put the compass point on A, open it to O and swing the {red}. "
      + "Keep the opening, and swing the {blue} from the other solid dot."
}

fn expect_warnings(lesson: Lesson, paper: Paper) {
  lines = summary(Drawing(lesson, paper), "Title").lines()
  for index in 0..lesson.steps.size {
    warning = "{index + 1}. Mark all this step's dots first. "
    expect lines[index + 2].starts_with(warning) == student.needs_a_warning(index, lesson, paper)
  }
}

test "a step says to mark its dots first just when its own guides would crowd one" (
  symmetry: Symmetry,
  slack: Slack,
  seed: Int,
  paper: Paper,
) {
  set_time_limit(120s)
  lesson = quick_lesson(symmetry, slack, seed)
  for sheet in [100, a4, paper] { expect_warnings(lesson, sheet) }
}

test "the warnings to mark dots first follow the paper" {
  lesson = invent(12, 8, 3, attempts: 2)
  for paper in 100..=420 by 20 { expect_warnings(lesson, paper) }
}

test "wrapping fills each line and loses no word" {
  expect wrap("Rule a line through O and A.", 11) == ["Rule a line", "through O", "and A."]
}
