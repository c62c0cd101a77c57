import ./geometry { Curve, Point, distance, intersections }
import ./lesson { guides_of, step_count }
import ./paper { Paper, largest_oa_mm }
import ./paper_check { least_paper }
import ./samples { Slack, quick_lesson }
import ./wording

test "the least budget is always enough, and less is refused" (symmetry: Symmetry, seed: Int) {
  least = least_budget(symmetry)
  expect step_count(invent(symmetry, least, seed, attempts: 0).steps) == least
  expect invent(symmetry, least - 1, seed) fails BudgetTooSmall { .. }
}

test "a lesson stays within its budget" {
  budget = each(7, 9, Int.max_value())
  expect step_count(invent(each(4, 6, 12), budget, 1, attempts: 1).steps) <= budget
}

// The flower is the one design that can't be passed over.
test "the classic flower passes the inspection at any budget" (
  symmetry: Symmetry,
  slack: Slack,
  seed: Int,
) {
  budget = least_budget(symmetry) + slack
  expect find_fault(invent(symmetry, budget, seed, attempts: 0), budget) is none
}

test "a number whose best design has a fault gets another, and not the classic flower" {
  set_time_limit(120s)
  (symmetry, budget, seed) = each<(Symmetry, Int, Int)>(
    (6, 9, 1024),
    (4, 10, 574504),
    (6, 10, 1035),
    (4, 7, 23162),
    (12, 10, 233129),
  )
  expect step_count(invent(symmetry, budget, seed).steps) > least_budget(symmetry)
}

test "a seed repeats its lesson, and another seed gives another" {
  expect invent(4, 9, 1, attempts: 2) == invent(4, 9, 1, attempts: 2)
  expect invent(4, 9, 1, attempts: 2) != invent(4, 9, 2, attempts: 2)
}

// A plain account of what a student can do, which uses neither the plan nor the inspection.
fn can_find(point: Point, drawn: [Curve]) -> Bool {
  if distance(point, origin) < 1e-9 or distance(point, first_point) < 1e-9 { return true }
  point.length() <= 2.05 and is_steep(point, drawn)
}

fn is_steep(point: Point, drawn: [Curve]) -> Bool {
  slopes = drawn.filter(guide => guide.distance_to(point) < 1e-9).map(guide => match guide {
    :circle(center, _) => (point.y - center.y).atan2(point.x - center.x).to_degrees() + 90.0
    :line(_, direction) => direction.y.atan2(direction.x).to_degrees()
  })

  slopes.any(a => slopes.any(b => 25.0 <= (a - b).floor_mod(180.0) <= 155.0))
}

fn can_draw(curve: Curve, drawn: [Curve]) -> Bool {
  met = drawn.flat_map(guide => intersections(curve, guide)) + [origin, first_point]
  points = met.filter(point => curve.distance_to(point) < 1e-9 and can_find(point, drawn))
  match curve {
    :circle(center, _) => can_find(center, drawn) and not points.is_empty()
    :line(_, _) => points.any(a => points.any(b => distance(a, b) >= 0.4))
  }
}

fn curves_by_step(lesson: Lesson, skipped: Curve?) -> List<List<Curve>> {
  lesson.steps.map(
    step => step.strokes.map(stroke => stroke.curve).filter(curve => skipped != curve)
  )
}

fn can_ink(lesson: Lesson, drawn: [Curve]) -> Bool {
  edges = lesson.rings.flat_map(ring => ring.petals.flat_map(petal => petal.edges))
  edges.all(edge => drawn.any(guide => guide.coincides_with(edge.curve)))
}

fn can_finish_in_order(lesson: Lesson) -> Bool {
  var drawn = List<Curve>()
  for curves in curves_by_step(lesson, none) {
    if not curves.all(curve => can_draw(curve, drawn)) { return false }
    drawn.extend(curves)
  }

  can_ink(lesson, drawn)
}

// The student goes through the lesson again and again, and puts off any step that she can't take.
fn can_finish_without(skipped: Curve, lesson: Lesson) -> Bool {
  var left = curves_by_step(lesson, skipped), drawn = List<Curve>()
  if not can_ink(lesson, left.flat_map(curves => curves)) { return false }
  while not left.is_empty() {
    var put_off = List<List<Curve>>()
    for curves in left {
      if curves.all(curve => can_draw(curve, drawn)) {
        drawn.extend(curves)
      } else {
        put_off.push(curves)
      }
    }

    if put_off.size == left.size { return false }
    left = put_off
  }

  true
}

test "a student can finish with all the guides, and in no order without any one" (
  symmetry: Symmetry,
  slack: Slack,
  seed: Int,
) {
  set_time_limit(120s)
  lesson = quick_lesson(symmetry, slack, seed)
  expect can_finish_in_order(lesson)
  for guide in guides_of(lesson.steps) { expect not can_finish_without(guide, lesson) }
}

// Only two guides that both come within 2 mm of a point can cross that near it.
fn is_crowded(point: Point, drawn: [Curve], oa_mm: F64) -> Bool {
  near = drawn.filter(guide => guide.distance_to(point) * oa_mm < 2.0)
  near.any(a => near.any(b => intersections(a, b).any(crossing => {
    1e-6 < distance(crossing, point) * oa_mm < 2.0 - 1e-6 and is_steep(crossing, [a, b])
  })))
}

fn is_crowded_on(paper: Paper, lesson: Lesson) -> Bool {
  oa_mm = F64(largest_oa_mm(lesson, paper))
  for index, step in lesson.steps {
    for point in step.strokes.flat_map(stroke => [stroke.from, stroke.to]) {
      if distance(point, origin) < 1e-9 or distance(point, first_point) < 1e-9 { continue }
      if is_crowded(point, guides_of(lesson.steps[..index]), oa_mm) { return true }
    }
  }

  false
}

test "a student never has to choose between crossings that are within 2 mm" (
  symmetry: Symmetry,
  slack: Slack,
  seed: Int,
  paper: Paper,
) {
  set_time_limit(120s)
  lesson = quick_lesson(symmetry, slack, seed)
  expect not is_crowded_on(a4, lesson)
  expect has_crowded_point(Drawing(lesson, paper)) == is_crowded_on(paper, lesson)
}

// The student draws a step's guides in any order, so each dot may be picked after any of them.
fn expect_warnings(lesson: Lesson, paper: Paper) {
  oa_mm = F64(largest_oa_mm(lesson, paper))
  lines = wording.summary(Drawing(lesson, paper), "Title").lines()
  for index, step in lesson.steps {
    guides = guides_of(lesson.steps[..index + 1])
    dots = step.strokes.flat_map(stroke => [stroke.from, stroke.to])
    is_at_risk = step.strokes.size > 1
      and dots.any(dot => not can_find(dot, []) and is_crowded(dot, guides, oa_mm))
    warning = "{index + 1}. Mark all this step's dots first. "
    expect lines[index + 2].starts_with(warning) == is_at_risk
  }
}

test "a step says to mark its dots first just when its own guides would crowd one" (
  symmetry: Symmetry,
  slack: Slack,
  seed: Int,
  paper: Paper,
) {
  set_time_limit(120s)
  lesson = quick_lesson(symmetry, slack, seed)
  for sheet in [100, a4, paper] { expect_warnings(lesson, sheet) }
}

test "a lesson is clear on its least paper and on any larger, and crowded on any smaller" {
  lesson = invent(12, 8, 3, attempts: 2)
  least = least_paper(lesson)
  expect least > 100
  for paper in 100..=420 { expect is_crowded_on(paper, lesson) == (paper < least) }
}

test "the warnings to mark dots first follow the paper" {
  lesson = invent(12, 8, 3, attempts: 2)
  for paper in 100..=420 by 20 { expect_warnings(lesson, paper) }
}

table most_steps(symmetry: Symmetry) -> Int {
  4    => 15
  6    => 14
  else => 16
}

test "a lesson keeps to the limits on its size" (symmetry: Symmetry, slack: Slack, seed: Int) {
  set_time_limit(120s)
  lesson = quick_lesson(symmetry, slack, seed)
  expect lesson.steps.size + 1 <= most_steps(symmetry)
  expect lesson.rings[0].petals.size == 1 and 1 <= lesson.rings[1..].size <= 7

  oa_mm = F64(largest_oa_mm(lesson, a4))
  expect oa_mm >= 43.0
  for stroke in lesson.steps.flat_map(step => step.strokes) {
    expect stroke.from.length() <= 2.05 and stroke.to.length() <= 2.05
    span = distance(stroke.from, stroke.to).round_to(9)
    expect if stroke.curve is :circle(_, _) { 0.15 <= span <= 2.05 } else { span >= 0.4 }
  }

  expect lesson.rings[0].petals[0].samples(0.002).all(point => point.length() * oa_mm <= 90.001)
}
