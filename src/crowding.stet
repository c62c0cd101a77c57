// Finds the points that a student could mistake for another crossing nearby. If earlier steps make
// that crossing, the paper is too small. If the point's own step does, a warning is enough.
import ./drawing { Drawing }
import ./figure { first_point }
import ./geometry { Curve, Point, coincide, cross_firmly, distance, intersections }
import ./geometry { origin, tolerance }
import ./lesson { Lesson, Step, guides_of }
import ./rules

// A student could take another crossing for the one that's meant, if it's any nearer than this.
const min_clearance_mm = 2.0

// Whether any step uses a point that the guides of earlier steps crowd.
pub fn has_crowded_point(drawing: Drawing) -> Bool {
  claim result == not rules.is_clear_on_paper(drawing.lesson, drawing.paper)

  steps = drawing.lesson.steps
  for index, step in steps {
    if cross_near_dots(guides_of(steps[..index]), step, drawing.oa_mm) { return true }
  }

  false
}

// Whether the step's own guides could crowd a point before the student gets to it.
pub fn must_mark_first(step: Step, earlier: [Curve], oa_mm: Int) -> Bool {
  claim result == rules.crowds_its_own_points(step, earlier, oa_mm)

  step.strokes.size > 1 and cross_near_dots(earlier + guides_of([step]), step, oa_mm)
}

// Whether two of the guides cross firmly, too near one of the step's dots.
fn cross_near_dots(guides: [Curve], step: Step, oa_mm: Int) -> Bool {
  claim result == not rules.has_clear_points(step, guides, oa_mm)

  guides.any(a => guides.any(b => intersections(a, b).any(crossing => {
    cross_firmly(a, b, crossing) and step.strokes.any(stroke => {
      crowds(crossing, stroke.from, oa_mm) or crowds(crossing, stroke.to, oa_mm)
    })
  })))
}

// The student marked O and A herself, so she can't mistake them.
fn crowds(crossing: Point, point: Point, oa_mm: Int) -> Bool {
  is_clear = distance(crossing, point) * F64(oa_mm) >= min_clearance_mm - tolerance
  not (is_clear
    or coincide(crossing, point)
    or coincide(point, origin)
    or coincide(point, first_point))
}
