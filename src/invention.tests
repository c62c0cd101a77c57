import ./lesson { step_count }

test "the least budget is always enough, and less is refused" (symmetry: Symmetry, seed: Int) {
  least = least_budget(symmetry)
  expect step_count(invent(symmetry, least, seed, attempts: 0).steps) == least
  expect invent(symmetry, least - 1, seed) fails BudgetTooSmall { .. }
}

test "a lesson stays within its budget" {
  budget = each(7, 9, Int.max_value())
  expect step_count(invent(each(4, 6, 12), budget, 1, attempts: 1).steps) <= budget
}

test "a seed repeats its lesson, and another seed gives another" {
  expect invent(4, 9, 1, attempts: 2) == invent(4, 9, 1, attempts: 2)
  expect invent(4, 9, 1, attempts: 2) != invent(4, 9, 2, attempts: 2)
}
