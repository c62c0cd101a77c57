// Which paper will do for a lesson, as src/paper_check.stet is proved to judge it.
part of rules

pub spec fn can_be_drawn_on(lesson: Lesson, paper: Paper) -> Bool {
  is_clear_on_paper(lesson, paper) and suits_the_compass(lesson, paper)
}

// The student never has to close her compass below 5 mm, at the distance that the lesson prints.
pub spec fn suits_the_compass(lesson: Lesson, paper: Paper) -> Bool {
  any oa_mm in 1..=100 {
    is_largest_fit(lesson, paper, oa_mm) and every step in lesson.steps {
      every stroke in step.strokes {
        if stroke.curve is :circle(_, radius) { radius * F64(oa_mm) >= 5.0 - tolerance }
      }
    }
  }
}
