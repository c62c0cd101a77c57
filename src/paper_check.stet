// Refuses paper that's too small for a lesson, and finds the least that will do.
import ./compass { narrowest_opening_mm }
import ./crowding { has_crowded_point }
import ./drawing { Drawing }
import ./geometry { tolerance }
import ./lesson { Lesson }
import ./paper { Paper, a4 }
import ./rules

pub table PaperFault | reason: LogLine {
  crowded_point      | "a point would be under 2 mm from another crossing"
  small_circle       | "a circle's radius would be under 5 mm"
}

// Why the lesson can't be drawn on its paper, if it can't.
pub fn fault_on_paper(drawing: Drawing) -> PaperFault? {
  claim match result {
    none => rules.can_be_drawn_on(drawing.lesson, drawing.paper)
    some(:crowded_point) => not rules.is_clear_on_paper(drawing.lesson, drawing.paper)
    some(:small_circle) => not rules.suits_the_compass(drawing.lesson, drawing.paper)
  }

  if has_crowded_point(drawing) { return :crowded_point }
  if has_small_circle(drawing) { return :small_circle }
  none
}

pub fn PaperFault.explain(self, drawing: Drawing, seed: Int) -> LogLine {
  least = least_paper(drawing.lesson)
  "number {seed} needs paper of at least {least} mm, since on {drawing.paper} mm {@reason}"
}

// The smallest paper on which nothing is crowded or too small.
pub fn least_paper(lesson: Lesson) -> Paper {
  claim rules.can_be_drawn_on(lesson, result)
  claim every smaller in 100..result { not rules.can_be_drawn_on(lesson, smaller) }

  for paper in 100..=a4 {
    if fault_on_paper(Drawing(lesson, paper)) is none { return paper }
  }

  panic("a lesson that's crowded on A4 is passed over, and no radius is under 6 mm there")
}

fn has_small_circle(drawing: Drawing) -> Bool {
  claim result == not rules.suits_the_compass(drawing.lesson, drawing.paper)

  oa_mm = F64(drawing.oa_mm)
  not drawing.lesson.steps.all(step => step.strokes.all(stroke => match stroke.curve {
    :circle(_, radius) => radius * oa_mm >= F64(narrowest_opening_mm) - tolerance
    :line(_, _) => true
  }))
}
