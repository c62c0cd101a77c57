// A plain account of what a student can do, for other modules' tests to compare with. It uses
// neither the plan nor any of the program's checks, and has to stay apart from them.
import ./figure { first_point }
import ./geometry { Curve, Point, distance, intersections, origin }
import ./lesson { Lesson, guides_of }
import ./paper { Paper, largest_oa_mm }

fn can_find(point: Point, drawn: [Curve]) -> Bool {
  if distance(point, origin) < 1e-9 or distance(point, first_point) < 1e-9 { return true }
  point.length() <= 2.05 and is_steep(point, drawn)
}

fn is_steep(point: Point, drawn: [Curve]) -> Bool {
  slopes = drawn.filter(guide => guide.distance_to(point) < 1e-9).map(guide => match guide {
    :circle(center, _) => (point.y - center.y).atan2(point.x - center.x).to_degrees() + 90.0
    :line(_, direction) => direction.y.atan2(direction.x).to_degrees()
  })

  slopes.any(a => slopes.any(b => 25.0 <= (a - b).floor_mod(180.0) <= 155.0))
}

fn can_draw(curve: Curve, drawn: [Curve]) -> Bool {
  met = drawn.flat_map(guide => intersections(curve, guide)) + [origin, first_point]
  points = met.filter(point => curve.distance_to(point) < 1e-9 and can_find(point, drawn))
  match curve {
    :circle(center, _) => can_find(center, drawn) and not points.is_empty()
    :line(_, _) => points.any(a => points.any(b => distance(a, b) >= 0.4))
  }
}

fn curves_by_step(lesson: Lesson, skipped: Curve?) -> List<List<Curve>> {
  lesson.steps.map(
    step => step.strokes.map(stroke => stroke.curve).filter(curve => skipped != curve)
  )
}

fn can_ink(lesson: Lesson, drawn: [Curve]) -> Bool {
  edges = lesson.rings.flat_map(ring => ring.petals.flat_map(petal => petal.edges))
  edges.all(edge => drawn.any(guide => guide.coincides_with(edge.curve)))
}

pub fn can_finish_in_order(lesson: Lesson) -> Bool {
  var drawn = List<Curve>()
  for curves in curves_by_step(lesson, none) {
    if not curves.all(curve => can_draw(curve, drawn)) { return false }
    drawn.extend(curves)
  }

  can_ink(lesson, drawn)
}

// The student goes through the lesson again and again, and puts off any step that she can't take.
pub fn can_finish_without(skipped: Curve, lesson: Lesson) -> Bool {
  var left = curves_by_step(lesson, skipped), drawn = List<Curve>()
  if not can_ink(lesson, left.flat_map(curves => curves)) { return false }
  while not left.is_empty() {
    var put_off = List<List<Curve>>()
    for curves in left {
      if curves.all(curve => can_draw(curve, drawn)) {
        drawn.extend(curves)
      } else {
        put_off.push(curves)
      }
    }

    if put_off.size == left.size { return false }
    left = put_off
  }

  true
}

// Only two guides that both come within 2 mm of a point can cross that near it.
fn is_crowded(point: Point, drawn: [Curve], oa_mm: F64) -> Bool {
  near = drawn.filter(guide => guide.distance_to(point) * oa_mm < 2.0)
  near.any(a => near.any(b => intersections(a, b).any(crossing => {
    1e-6 < distance(crossing, point) * oa_mm < 2.0 - 1e-6 and is_steep(crossing, [a, b])
  })))
}

pub fn is_crowded_on(paper: Paper, lesson: Lesson) -> Bool {
  oa_mm = F64(largest_oa_mm(lesson, paper))
  for index, step in lesson.steps {
    for point in step.strokes.flat_map(stroke => [stroke.from, stroke.to]) {
      if distance(point, origin) < 1e-9 or distance(point, first_point) < 1e-9 { continue }
      if is_crowded(point, guides_of(lesson.steps[..index]), oa_mm) { return true }
    }
  }

  false
}

// The student draws a step's guides in any order, so each dot may be picked after any of them.
pub fn needs_a_warning(index: Int, lesson: Lesson, paper: Paper) -> Bool {
  oa_mm = F64(largest_oa_mm(lesson, paper))
  strokes = lesson.steps[index].strokes
  guides = guides_of(lesson.steps[..index + 1])
  dots = strokes.flat_map(stroke => [stroke.from, stroke.to])
  strokes.size > 1 and dots.any(dot => not can_find(dot, []) and is_crowded(dot, guides, oa_mm))
}
