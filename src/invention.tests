import ./geometry { Curve, Point, distance, intersections }
import ./lesson { guides_of, step_count }

test "the least budget is always enough, and less is refused" (symmetry: Symmetry, seed: Int) {
  least = least_budget(symmetry)
  expect step_count(invent(symmetry, least, seed, attempts: 0).steps) == least
  expect invent(symmetry, least - 1, seed) fails BudgetTooSmall { .. }
}

test "a lesson stays within its budget" {
  budget = each(7, 9, Int.max_value())
  expect step_count(invent(each(4, 6, 12), budget, 1, attempts: 1).steps) <= budget
}

test "a seed repeats its lesson, and another seed gives another" {
  expect invent(4, 9, 1, attempts: 2) == invent(4, 9, 1, attempts: 2)
  expect invent(4, 9, 1, attempts: 2) != invent(4, 9, 2, attempts: 2)
}

// A plain account of what a student can do, which uses neither the plan nor the inspection.
fn can_find(point: Point, paper: [Curve]) -> Bool {
  if distance(point, origin) < 1e-9 or distance(point, first_point) < 1e-9 { return true }
  slopes = paper.filter(guide => guide.distance_to(point) < 1e-9).map(guide => match guide {
    :circle(center, _) => (point.y - center.y).atan2(point.x - center.x).to_degrees() + 90.0
    :line(_, direction) => direction.y.atan2(direction.x).to_degrees()
  })

  point.length() <= 2.05
    and slopes.any(a => slopes.any(b => 25.0 <= (a - b).floor_mod(180.0) <= 155.0))
}

fn can_draw(curve: Curve, paper: [Curve]) -> Bool {
  met = paper.flat_map(guide => intersections(curve, guide)) + [origin, first_point]
  points = met.filter(point => curve.distance_to(point) < 1e-9 and can_find(point, paper))
  match curve {
    :circle(center, _) => can_find(center, paper) and not points.is_empty()
    :line(_, _) => points.any(a => points.any(b => distance(a, b) >= 0.4))
  }
}

fn can_finish(lesson: Lesson, skipped: Curve?) -> Bool {
  var paper = List<Curve>()
  for step in lesson.steps {
    curves = step.strokes.map(stroke => stroke.curve).filter(curve => skipped != curve)
    if not curves.all(curve => can_draw(curve, paper)) { return false }
    paper.append(curves)
  }

  edges = lesson.rings.flat_map(ring => ring.petals.flat_map(petal => petal.edges))
  edges.all(edge => paper.any(guide => guide.coincides_with(edge.curve)))
}

type Slack = Int where 0 <= it <= 6

test "a student can finish with all the guides, and can't without any one" (
  symmetry: Symmetry,
  slack: Slack,
  seed: Int,
) {
  set_time_limit(120s)
  lesson = invent(symmetry, least_budget(symmetry) + slack, seed, attempts: 1)
  expect can_finish(lesson, none)
  for guide in guides_of(lesson.steps) { expect not can_finish(lesson, guide) }
}
