import ./geometry { coincide, origin }
import ./samples { daisy }

test "the daisy keeps a circle, a line and six circles, and drops the other families" {
  steps = daisy().steps
  expect steps.map(step => step.strokes.size) == [1, 1, 2, 4]
  expect step_count(steps) == 5
  expect steps[1].strokes[0].curve is :line(_, _)
  expect steps[3].strokes.all(stroke => coincide(stroke.to, origin))
}

test "the disc alone needs only the first circle" {
  expect guides_of(trace_steps(Figure.new(each(4, 6, 12)), daisy().rings[..1])).size == 1
}
