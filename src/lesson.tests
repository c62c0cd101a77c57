import ./figure { first_point }
import ./geometry { circle_through, coincide, origin, unit_at }
import ./samples { daisy }
import ./rings { find_rings }
import ./symmetry { family_of }

test "the daisy keeps a circle, a line and six circles, and drops the other families" {
  steps = daisy().steps
  expect steps.map(step => step.strokes.size) == [1, 1, 2, 4]
  expect step_count(steps) == 5
  expect steps[1].strokes[0].curve is :line(_, _)
  expect steps[3].strokes.all(stroke => coincide(stroke.to, origin))
}

test "the disc alone needs only the first circle" {
  expect guides_of(trace_steps(Figure.new(each(4, 6, 12)), daisy().rings[..1])).size == 1
}

test "circles that each pass two divisions are drawn through all six in turn" {
  var figure = Figure.new(6)
  lens_tip = unit_at(30.0.to_radians()) * 3.0.sqrt()
  expect figure.draw(family_of(circle_through(first_point, origin), 6))
  expect figure.draw(family_of(circle_through(lens_tip, first_point), 6))
  strokes = trace_steps(figure, find_rings(figure))[4].strokes
  expect strokes.size == 6
  for stroke in strokes {
    expect strokes.count(other => coincide(other.to, stroke.to)) == 1
  }
}
