import vectors { vec2 }
import ./samples { daisy }

test "the daisy passes, in five steps and no fewer" {
  expect find_fault(daisy(), 5) is none
  expect find_fault(daisy(), 4) == :over_budget
}

test "a point from a later step, or from the same one, is caught" {
  var swapped = daisy(), merged = daisy()
  swapped.steps.swap(2, 3)
  expect find_fault(swapped, 5) == :unlocated_point
  last = merged.steps.remove(3)
  merged.steps[2].strokes.append(last.strokes)
  expect find_fault(merged, 5) == :unlocated_point
}

test "a shallow crossing doesn't locate a point" {
  point = vec2(0.0, 1.0)
  guides: List<Curve> = [circle_through(origin, point), circle_through(vec2(0.4, 0.0), point)]
  expect not can_locate(point, guides)
  expect can_locate(point, guides + [circle_through(vec2(0.5, 0.0), point)])
}

test "a guide that its points don't give is caught" {
  var lesson = daisy()
  lesson.steps[3].strokes[0].to = -first_point * each(1.0, -1.0)
  lesson.steps[3].strokes[0].from = origin
  expect find_fault(lesson, 5) == :guide_misses_its_points
}

test "a damaged ornament is caught" {
  var bare = daisy(), open = daisy(), unguided = daisy(), lopsided = daisy()
  bare.rings.truncate(1)
  expect find_fault(bare, 5) == :no_petals
  open.rings[1].petals[2].edges.truncate(1)
  expect find_fault(open, 5) == :open_petal
  unguided.steps[3].strokes.truncate(3)
  expect find_fault(unguided, 5) == :edge_off_the_guides
  lopsided.rings[1].petals.truncate(5)
  expect find_fault(lopsided, 5) == :not_symmetrical
}

test "a pinwheel is caught, though it turns onto itself" {
  var lesson = daisy()
  expect is_symmetrical(lesson.rings[1], 6) and not is_symmetrical(lesson.rings[1], each(4, 12))
  for edit petal in lesson.rings[1].petals { petal.edges.truncate(1) }
  expect maps_onto_itself(lesson.rings[1], Motion { turn: unit_at(tau / 6.0), is_mirrored: false })
  expect not is_symmetrical(lesson.rings[1], 6)
}
