// How large a lesson is drawn on real paper.
import ./compass { widest_opening_mm }
import ./lesson { Lesson, Stroke, ornament_radius }

// The sheet's shorter side, in millimeters.
pub type Paper = Int where 100 <= it <= 420

pub const a4: Paper = 210

const margin_mm = 15.0

// The distance from O to A: the most whole millimeters at which the lesson can be drawn.
pub fn largest_oa_mm(lesson: Lesson, paper: Paper) -> Int {
  claim result >= 1

  // A tiny lesson would fit too, but nobody could draw it.
  claim is_largest_fit(lesson, paper, result)

  // The student never has to work in the margin, or open the compass wider than it goes.
  claim clears_the_margin(ornament_radius(lesson) * F64(result), paper)
  claim every step in lesson.steps {
    every stroke in step.strokes {
      clears_the_margin(stroke.from.length() * F64(result), paper)
        and clears_the_margin(stroke.to.length() * F64(result), paper)
        and if stroke.curve is :circle(_, radius) { is_at_most(radius * F64(result), 100.0, paper) }
    }
  }

  // OA is the first circle's radius, so it's no longer than the compass opens.
  for oa_mm in reverse 1..=widest_opening_mm {
    if fits(lesson, paper, F64(oa_mm)) { return oa_mm }
  }

  panic("a lesson stays within a few times OA of its center")
}

pub spec fn is_largest_fit(lesson: Lesson, paper: Paper, oa_mm: Int) -> Bool {
  1 <= oa_mm <= 100
    and is_on_paper(lesson, paper, F64(oa_mm))
    and every longer in oa_mm + 1..=100 { not is_on_paper(lesson, paper, F64(longer)) }
}

spec fn is_on_paper(lesson: Lesson, paper: Paper, oa_mm: F64) -> Bool {
  lesson.rings.first() is some(plate)
    and plate.petals.first() is some(rim)
    and clears_the_margin(rim.reach() * oa_mm, paper)
    and every step in lesson.steps {
      every stroke in step.strokes {
        clears_the_margin(stroke.from.length() * oa_mm, paper)
          and clears_the_margin(stroke.to.length() * oa_mm, paper)
          and if stroke.curve is :circle(_, radius) { is_at_most(radius * oa_mm, 100.0, paper) }
      }
    }
}

spec fn clears_the_margin(mm_from_center: F64, paper: Paper) -> Bool {
  is_at_most(mm_from_center, F64(paper) / 2.0 - 15.0, paper)
}

spec fn is_at_most(mm: F64, limit: F64, paper: Paper) -> Bool {
  mm <= limit + if paper == 210 { 0.001 } else { 1e-6 }
}

fn fits(lesson: Lesson, paper: Paper, oa_mm: F64) -> Bool {
  claim result == is_on_paper(lesson, paper, oa_mm)

  ornament_radius(lesson) * oa_mm <= room_mm(paper)
    and lesson.steps.all(step => step.strokes.all(stroke => stroke_fits(stroke, paper, oa_mm)))
}

fn stroke_fits(stroke: Stroke, paper: Paper, oa_mm: F64) -> Bool {
  opening = if stroke.curve is :circle(_, radius) { radius * oa_mm } else { 0.0 }
  opening <= F64(widest_opening_mm) + leeway_mm(paper)
    and stroke.from.length() * oa_mm <= room_mm(paper)
    and stroke.to.length() * oa_mm <= room_mm(paper)
}

// How far from O the student may work.
fn room_mm(paper: Paper) -> F64 { F64(paper) / 2.0 - margin_mm + leeway_mm(paper) }

// This keeps an exact fit from losing a whole millimeter to a rounding error. A thousandth also
// lets in some true misses, but the numbers on handouts were chosen with it, so A4 keeps it.
fn leeway_mm(paper: Paper) -> F64 {
  if paper == a4 { 0.001 } else { 1e-6 }
}
