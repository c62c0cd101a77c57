import ./geometry { distance }
import ./lesson { guides_of, step_count }
import ./paper { largest_oa_mm }
import ./samples { Slack, quick_lesson }
import ./student

test "the least budget is always enough, and less is refused" (symmetry: Symmetry, seed: Int) {
  least = least_budget(symmetry)
  expect step_count(invent(symmetry, least, seed, attempts: 0).steps) == least
  expect invent(symmetry, least - 1, seed) fails BudgetTooSmall { .. }
}

test "a lesson stays within its budget" {
  budget = each(7, 9, Int.max_value())
  expect step_count(invent(each(4, 6, 12), budget, 1, attempts: 1).steps) <= budget
}

// The flower is the one design that can't be passed over.
test "the classic flower passes the inspection at any budget" (
  symmetry: Symmetry,
  slack: Slack,
  seed: Int,
) {
  budget = least_budget(symmetry) + slack
  expect find_fault(invent(symmetry, budget, seed, attempts: 0), budget) is none
}

test "a number whose best design has a fault gets another, and not the classic flower" {
  set_time_limit(120s)
  (symmetry, budget, seed) = each<(Symmetry, Int, Int)>(
    (6, 9, 1024),
    (4, 10, 574504),
    (6, 10, 1035),
    (4, 7, 23162),
    (12, 10, 233129),
  )
  expect step_count(invent(symmetry, budget, seed).steps) > least_budget(symmetry)
}

test "a seed repeats its lesson, and another seed gives another" {
  expect invent(4, 9, 1, attempts: 2) == invent(4, 9, 1, attempts: 2)
  expect invent(4, 9, 1, attempts: 2) != invent(4, 9, 2, attempts: 2)
}

test "a student can finish with all the guides, and in no order without any one" (
  symmetry: Symmetry,
  slack: Slack,
  seed: Int,
) {
  set_time_limit(120s)
  lesson = quick_lesson(symmetry, slack, seed)
  expect student.can_finish_in_order(lesson)
  for guide in guides_of(lesson.steps) { expect not student.can_finish_without(guide, lesson) }
}

table most_steps(symmetry: Symmetry) -> Int {
  4    => 15
  6    => 14
  else => 16
}

test "a lesson keeps to the limits on its size" (symmetry: Symmetry, slack: Slack, seed: Int) {
  set_time_limit(120s)
  lesson = quick_lesson(symmetry, slack, seed)
  expect lesson.steps.size + 1 <= most_steps(symmetry)
  expect lesson.rings[0].petals.size == 1 and 1 <= lesson.rings[1..].size <= 7

  oa_mm = F64(largest_oa_mm(lesson, a4))
  expect oa_mm >= 43.0
  for stroke in lesson.steps.flat_map(step => step.strokes) {
    expect stroke.from.length() <= 2.05 and stroke.to.length() <= 2.05
    span = distance(stroke.from, stroke.to).round_to(9)
    expect if stroke.curve is :circle(_, _) { 0.15 <= span <= 2.05 } else { span >= 0.4 }
  }

  expect lesson.rings[0].petals[0].samples(0.002).all(point => point.length() * oa_mm <= 90.001)
}
