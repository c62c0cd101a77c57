import vectors { vec2 }
import ./samples { daisy, disc, ruled, swung }

test "the daisy passes, in five steps and no fewer" {
  expect find_fault(daisy(), 5) is none
  expect find_fault(daisy(), 4) == :over_budget
}

test "a point from a later step, or from the same one, is caught" {
  var swapped = daisy(), merged = daisy()
  swapped.steps.swap(2, 3)
  expect find_fault(swapped, 5) == :unlocated_point
  last = merged.steps.remove(3)
  merged.steps[2].strokes.append(last.strokes)
  expect find_fault(merged, 5) == :unlocated_point
}

test "a shallow crossing doesn't locate a point" {
  point = vec2(0.0, 1.0)
  guides: List<Curve> = [circle_through(origin, point), circle_through(vec2(0.4, 0.0), point)]
  expect not can_locate(point, guides)
  expect can_locate(point, guides + [circle_through(vec2(0.5, 0.0), point)])
}

test "a guide that its points don't give is caught" {
  var lesson = daisy()
  lesson.steps[3].strokes[0].to = -first_point * each(1.0, -1.0)
  lesson.steps[3].strokes[0].from = origin
  expect find_fault(lesson, 5) == :guide_misses_its_points
}

test "a damaged ornament is caught" {
  var bare = daisy(), open = daisy(), unguided = daisy(), lopsided = daisy()
  bare.rings.truncate(1)
  expect find_fault(bare, 5) == :no_petals
  open.rings[1].petals[2].edges.truncate(1)
  expect find_fault(open, 5) == :open_petal
  unguided.steps[3].strokes.truncate(3)
  expect find_fault(unguided, 5) == :edge_off_the_guides
  lopsided.rings[1].petals.truncate(5)
  expect find_fault(lopsided, 5) == :not_symmetrical
}

test "a pinwheel is caught, though it turns onto itself" {
  var lesson = daisy()
  expect is_symmetrical(lesson.rings[1], 6) and not is_symmetrical(lesson.rings[1], each(4, 12))
  for edit petal in lesson.rings[1].petals { petal.edges.truncate(1) }
  expect maps_onto_itself(lesson.rings[1], Motion { turn: unit_at(tau / 6.0), is_mirrored: false })
  expect not is_symmetrical(lesson.rings[1], 6)
}

test "a guide that nothing uses is caught" {
  var lesson = daisy()
  lesson.steps.insert(each(2..=4), Step { strokes: [swung(first_point, -first_point)] })
  expect find_fault(lesson, 6) == :spare_guide
}

test "an inked guide that's drawn twice is caught" {
  var lesson = daisy()
  lesson.steps.push(lesson.steps[each(0, 2, 3)])
  expect find_fault(lesson, 6) == :doubled_guide
}

test "a guide is spare if another point would do as well as the one that it locates" {
  // Only the extra step locates `far`, but the circle through it passes through O too.
  var lesson = daisy()
  center = lesson.steps[3].strokes[0].from
  wide = swung(origin, first_point * 2.0)
  ray = ruled(origin, center)
  far = center * 2.0
  lesson.steps[3].strokes[0].to = far
  expect find_fault(lesson, 6) == :unlocated_point
  lesson.steps.insert(3, Step { strokes: [wide, ray] })
  expect find_fault(lesson, 6) == :spare_guide
}

test "a guide is spare if a later step, taken early, would do its work" {
  // The line only serves to find the point opposite A. Walking around the circle finds it too.
  corner = List.filled_by(6, at => unit_at(tau * F64(at) / 6.0))
  var lesson = daisy()
  lesson.steps.truncate(2)
  groups: List<List<Size>> = [[3], [0], [1, 5], [2, 4]]
  for group in groups {
    lesson.steps.push(Step { strokes: group.map(at => swung(corner[at], origin)) })
  }

  expect find_fault(lesson, 7) == :spare_guide
  _ = lesson.steps.remove(1)
  expect find_fault(lesson, 7) == :unlocated_point
  lesson.steps.push(lesson.steps.remove(1))
  expect find_fault(lesson, 7) is none
}

test "a guide is needed if only splitting a step would save it" {
  steps = daisy().steps
  line = steps[1].strokes[0].curve
  var split = List<Step>()
  for stroke in steps.flat_map(step => step.strokes) { split.push(Step { strokes: [stroke] }) }
  expect not can_skip(line, steps) and can_skip(line, split)
}

test "a line can be ruled through other points, unless they're too close together" {
  (radius, is_enough) = each((0.19, false), (0.21, true))
  far = vec2(0.0, 2.0)
  upright = ruled(origin, far)
  guides = [-1.0, 1.0].map(side => circle_through(vec2(side * radius, 0.0), vec2(0.0, radius)))
  expect can_draw(upright, guides) == is_enough
}

test "a petal that leaves the plate, or crosses or hides another, is caught" {
  (center, radius, fault) = each<(Point, F64, Fault?)>(
    (vec2(0.0, 0.7), 0.1, none),
    (vec2(0.5, 0.0), 0.1, none),
    (vec2(0.0, 0.95), 0.1, :off_the_plate),
    (vec2(0.0, 1.5), 0.1, :off_the_plate),
    (origin, 0.5, :crossed_outlines),
    (vec2(0.5, 0.0), 0.5, :hidden_petal),
  )
  expect fault_in_nesting(daisy().rings.flat_map(ring => ring.petals) + [disc(center, radius)])
    == fault
}

test "a step can't slip a second family under the budget, or be empty" {
  var lumped = daisy(), padded = daisy()
  line = lumped.steps.remove(1)
  lumped.steps[0].strokes.append(line.strokes)
  expect find_fault(lumped, 4) == :not_one_family
  padded.steps.push(Step { strokes: [] })
  expect find_fault(padded, 6) == :not_one_family
}
