// What a lesson says to the student.
import ./figure { first_point }
import ./geometry { Point, coincide, origin }
import ./lesson { Lesson, Step, Stroke, step_count }
import ./paper { unit_mm }

pub fn title(lesson: Lesson, budget: Int, seed: Int) -> Text {
  "Rosette {seed}: symmetry {lesson.symmetry}, in {step_count(lesson.steps)} of {budget} steps"
}

pub fn preparation(lesson: Lesson) -> Text {
  "Mark O in the middle of the sheet, and A about {unit_mm(lesson)} mm above it. "
    + "Draw the guides lightly, in pencil."
}

// The names of a stroke's two points. O and A keep theirs, and P and Q are new in each step.
pub fn names_in(stroke: Stroke) -> (Text, Text) {
  from = given_name(stroke.from)
  (from else "P", given_name(stroke.to) else if from is none { "Q" } else { "P" })
}

fn given_name(point: Point) -> Text? {
  if coincide(point, origin) { "O" } else if coincide(point, first_point) { "A" } else { none }
}

// A step spells out its first stroke, and leaves the rest of the family to its picture.
pub fn instruction(step: Step) -> Text {
  first = step.strokes[0]
  (from, to) = names_in(first)
  others = step.strokes.size - 1
  if first.curve is :line(_, _) {
    sentence = "Rule a line through {from} and {to}."
    if others == 0 { return sentence }
    return "{sentence} Rule {others} more through the other dots, as shown."
  }

  sentence = "Put the compass point on {from}, open it to {to} and draw a circle."
  if others == 0 { return sentence }
  rest = if others == 1 { "the other solid dot" } else { "the other {others} solid dots" }
  "{sentence} Do the same from {rest}, with the same opening, through the points marked."
}

pub fn inking(lesson: Lesson) -> Text {
  count = lesson.rings.sum(ring => if ring.is_medallion() { 0 } else { ring.petals.size })
  "Ink the outlines shown, with their {count} petals. Then rub out the guides, and add color."
}

// The whole lesson, with a line for each step.
pub fn summary(lesson: Lesson, title: Str) -> Text {
  var text = "{title}\n{preparation(lesson)}\n"
  for index, step in lesson.steps { text.add("{index + 1}. {instruction(step)}\n") }
  text + "{step_count(lesson.steps)}. {inking(lesson)}\n"
}

// Breaks text between words, into lines of at most `width` letters.
pub fn wrap(text: Str, width: Int) -> List<Text> {
  var lines = List<Text>()
  for word in text.words() {
    if edit lines.last() is some(line) and line.size + 1 + word.size <= width {
      line.add(" {word}")
    } else {
      lines.push(word)
    }
  }

  lines
}
