import random
import ./symmetry { Symmetry }

test "each step adds one whole family that a compass or straightedge can draw" {
  symmetry: Symmetry = each(4, 6, 12)
  var figure = Figure.new(symmetry), rng = random.new(each(0..4))
  for _ in 0..5 {
    family_count = figure.families().size
    step_start = figure.curves.size
    add_family(edit figure, edit rng)
    expect figure.families().size == family_count + 1
    for id in step_start..figure.curves.size {
      guide = figure.plan.guides[id]
      expect guide.step_start == step_start
      expect figure.plan.way_to_draw(guide, List.filled(step_start, true)) is not none
      if figure.curves[id] is :circle(_, radius) { expect 0.149 < radius < 2.051 }
    }
  }
}

test "a circle that nearly repeats another is refused" {
  drawn = Curve.circle(origin, 1.0)
  expect not is_legible(:circle(origin, 1.02), [drawn])
  expect is_legible(:circle(origin, 1.2), [drawn])
}
