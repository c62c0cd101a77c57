// What a lesson says to the student.
import ./crowding { must_mark_first }
import ./drawing { Drawing, Pencil }
import ./figure { first_point }
import ./geometry { Point, coincide, origin }
import ./lesson { Lesson, Step, Stroke, guides_of, step_count }
import ./pencil { lying_on, steps_locating }

pub fn title(lesson: Lesson, budget: Int, seed: Int) -> Text {
  "Rosette {seed}: symmetry {lesson.symmetry}, in {step_count(lesson.steps)} of {budget} steps"
}

// The whole lesson, as it's printed.
pub fn summary(drawing: Drawing, title: Str) -> Text {
  "{title}\n{preparation(drawing)}\n{numbered_steps(drawing).join("\n")}"
}

pub fn preparation(drawing: Drawing) -> Text {
  "Mark O in the middle of the sheet, and A about {drawing.oa_mm} mm above it. "
    + "Draw the guides lightly, in pencil."
}

// What each step says, ending with the inking. These are both the printed lines and the captions.
pub fn numbered_steps(drawing: Drawing) -> List<Text> {
  lesson = drawing.lesson
  steps = List.filled_by(lesson.steps.size, index => instruction(drawing, index)) + [inking(lesson)]
  List.filled_by(steps.size, index => "{index + 1}. {steps[index]}")
}

fn instruction(drawing: Drawing, index: Int) -> Text {
  step = drawing.lesson.steps[index]
  earlier = drawing.lesson.steps[..index]
  words = spell_out(step, earlier, drawing.pencil)
  if must_mark_first(step, guides_of(earlier), drawing.oa_mm) {
    "Mark all this step's dots first. {words}"
  } else {
    words
  }
}

// The names of a stroke's two points. O and A keep theirs, and P and Q are new in each step.
pub fn names_in(stroke: Stroke) -> (Text, Text) {
  from = given_name(stroke.from)
  (from else "P", given_name(stroke.to) else if from is none { "Q" } else { "P" })
}

fn given_name(point: Point) -> Text? {
  if coincide(point, origin) { "O" } else if coincide(point, first_point) { "A" } else { none }
}

// A step spells out its first stroke, and leaves the rest of the family to its picture.
fn spell_out(step: Step, earlier: [Step], pencil: Pencil) -> Text {
  first = step.strokes[0]
  action = if first.curve is :line(_, _) { ruling(step, pencil) } else { swinging(step, pencil) }
  if pencil is :whole_guides { return action }
  (from, to) = names_in(first)
  "{whereabouts(from, first.from, earlier)}{whereabouts(to, first.to, earlier)}{action}"
}

// A sentence and the space after it, or nothing for O and A.
fn whereabouts(name: Str, point: Point, earlier: [Step]) -> Text {
  if given_name(point) is not none { return "" }
  (first, second) = steps_locating(point, earlier) else panic("a step uses only earlier points")
  steps = if first == second { "step {first}" } else { "steps {first} and {second}" }
  "{name} is where guides of {steps} cross. "
}

fn ruling(step: Step, pencil: Pencil) -> Text {
  (from, to) = names_in(step.strokes[0])
  others = step.strokes.size - 1
  extent = if pencil is :whole_guides { "" } else { ", only as far as shown" }
  sentence = "Rule a line through {from} and {to}{extent}."
  if others == 0 { return sentence }
  "{sentence} Rule {others} more through the other dots, as shown."
}

fn swinging(step: Step, pencil: Pencil) -> Text {
  (from, to) = names_in(step.strokes[0])
  others = step.strokes.size - 1
  dots = if others == 1 { "the other solid dot" } else { "the other {others} solid dots" }
  (action, repeat) = if count_arcs(step, pencil) is some((red, blue)) {
    ("swing {arcs(red, "red")}", "Keep the opening, and swing {arcs(blue, "blue")} from {dots}.")
  } else {
    ("draw a circle", "Do the same from {dots}, with the same opening, through the points marked.")
  }

  sentence = "Put the compass point on {from}, open it to {to} and {action}."
  if others == 0 { sentence } else { "{sentence} {repeat}" }
}

// How many arcs the first circle has, and how many the others have, unless they're all whole.
fn count_arcs(step: Step, pencil: Pencil) -> (Int, Int)? {
  :pieces(pieces) = pencil else return none
  by_circle = step.strokes.map(stroke => lying_on(stroke.curve, pieces))
  if by_circle.all(drawn => drawn[0].is_whole_circle()) { return none }
  (by_circle[0].size, by_circle[1..].sum(drawn => drawn.size))
}

fn arcs(count: Int, color: Str) -> Text {
  if count == 1 { "the {color} arc" } else { "the {count} {color} arcs" }
}

fn inking(lesson: Lesson) -> Text {
  count = lesson.rings.sum(ring => if ring.is_medallion() { 0 } else { ring.petals.size })
  "Ink the outlines shown, with their {count} petals. Then rub out the guides, and add color."
}

// Breaks text between words, into lines of at most `width` letters.
pub fn wrap(text: Str, width: Int) -> List<Text> {
  var lines = List<Text>()
  for word in text.words() {
    if edit lines.last() is some(line) and line.size + 1 + word.size <= width {
      line.add(" {word}")
    } else {
      lines.push(word)
    }
  }

  lines
}
