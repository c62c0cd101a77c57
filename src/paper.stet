// How large a lesson is drawn on real paper.
import ./lesson { Lesson, Stroke, ornament_radius }

// What fits on A4 or US Letter paper, and what a school compass opens to. The extra thousandth
// keeps an exact fit from losing a whole millimeter to a rounding error.
const paper_radius_mm = 90.001
const widest_opening_mm = 100.001

// A itself has to be on the paper.
const longest_unit_mm = 90

// The distance from O to A: the most whole millimeters at which the lesson can be drawn.
pub fn unit_mm(lesson: Lesson) -> Int {
  claim result >= 1

  // A tiny lesson would fit too, but nobody could draw it.
  claim is_largest_fit(lesson, result)

  // The student never has to work beyond the paper, or open the compass wider than it goes.
  claim ornament_radius(lesson) * F64(result) <= 90.001
  claim every step in lesson.steps {
    every stroke in step.strokes {
      stroke.from.length() * F64(result) <= 90.001
        and stroke.to.length() * F64(result) <= 90.001
        and if stroke.curve is :circle(_, radius) { radius * F64(result) <= 100.001 }
    }
  }

  for unit in reverse 1..=longest_unit_mm {
    if fits(lesson, F64(unit)) { return unit }
  }

  panic("a lesson stays within a few times OA of its center")
}

pub spec fn is_largest_fit(lesson: Lesson, unit: Int) -> Bool {
  1 <= unit <= 90
    and is_on_paper(lesson, F64(unit))
    and every longer in unit + 1..=90 { not is_on_paper(lesson, F64(longer)) }
}

spec fn is_on_paper(lesson: Lesson, unit: F64) -> Bool {
  lesson.rings.first() is some(plate)
    and plate.petals.first() is some(rim)
    and rim.reach() * unit <= 90.001
    and every step in lesson.steps {
      every stroke in step.strokes { stroke_fits(stroke, unit) }
    }
}

fn fits(lesson: Lesson, unit: F64) -> Bool {
  claim result == is_on_paper(lesson, unit)

  ornament_radius(lesson) * unit <= paper_radius_mm
    and lesson.steps.all(step => step.strokes.all(stroke => stroke_fits(stroke, unit)))
}

fn stroke_fits(stroke: Stroke, unit: F64) -> Bool {
  opening = if stroke.curve is :circle(_, radius) { radius * unit } else { 0.0 }
  opening <= widest_opening_mm
    and stroke.from.length() * unit <= paper_radius_mm
    and stroke.to.length() * unit <= paper_radius_mm
}
