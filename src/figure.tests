import math { tau }
import ./geometry { unit_at }

test "the opening divides the first circle equally" (symmetry: Symmetry) {
  figure = Figure.new(symmetry)
  for index in 0..symmetry {
    expect figure.places.find(unit_at(tau * F64(index) / F64(symmetry))) is not none
  }
}

test "the six-petal flower has 13 points, however many guides pass through each" {
  var figure = Figure.new(6)
  expect figure.families().map(family => family.size) == [1]
  expect figure.draw(family_of(circle_through(first_point, origin), 6))
  expect figure.curves.size == 8
  expect figure.families().map(family => family.size) == [1, 6]

  // The opening's line crosses two of the circles again, at their far sides.
  expect figure.places.points.size == 13 + 2
}

test "a step can't use a point that only the same step finds" {
  var figure = Figure.blank(6)
  expect figure.draw([circle_through(origin, first_point)])
  expect not figure.draw(family_of(circle_through(first_point, origin), 6))
  expect figure.curves.size == 1 and figure.plan.guides.size == 1
}

test "a guide is never drawn twice" {
  var figure = Figure.new(4)
  expect not figure.draw([circle_through(origin, -first_point)])
}

// Adds a guide, whether or not a student could draw it yet.
fn Figure.force(edit self, curve: Curve) {
  @plan.guides.push(Guide { step_start: 0, ways: [Way { from: 0, to: 1 }] })
  add_curve(edit @curves, edit @places, edit @plan.landmarks, curve)
}

test "a shallow crossing isn't a center until a steeper guide passes through it" {
  // The first circle and the wide one about A only touch, opposite A.
  var figure = Figure.blank(4)
  figure.force(circle_through(origin, first_point))
  figure.force(circle_through(first_point, -first_point))
  about_opposite = circle_through(-first_point, origin)
  expect figure.ways_to_draw(about_opposite).is_empty()
  figure.force(line_through(origin, first_point))
  expect not figure.ways_to_draw(about_opposite).is_empty()
}
