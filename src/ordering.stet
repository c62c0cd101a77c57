// Why trying one order of the steps answers for them all. Nothing here runs.
import ./figure { first_point }
import ./geometry { Curve, Point, intersections, origin }
import ./lesson { Step, Stroke }
import ./rules { can_be_followed, can_be_taken, drawn_by, is_drawable, is_established, marks_on }

// If no further step can follow those that were taken, then no other order reaches one.
pub proof fn gets_no_further(order: [Size], taken: [Size], steps: [Step], skipped: Curve) {
  require can_be_followed(order, steps, skipped)
  require every index, step in steps {
    taken.has(index) or not can_be_taken(step, drawn_by(taken, steps, skipped), skipped)
  }

  claim every index in order { taken.has(index) }

  last = order.last() else return
  before = order[..order.size - 1]
  prove every turn in 0..before.size { before[..turn] == order[..turn] }
  gets_no_further(before, taken, steps, skipped)
  fewer = drawn_by(before, steps, skipped)
  more = drawn_by(taken, steps, skipped)
  prove can_be_taken(steps[last], fewer, skipped)
  prove is_among(fewer, more)
  prove every stroke in steps[last].strokes {
    if is_drawable(stroke, fewer) { is_drawable(stroke, more) }
  } by {
    stays_drawable(stroke, fewer, more)
  }

  prove taken.has(last)
}

spec fn is_among<T: Exact>(fewer: [T], more: [T]) -> Bool {
  every item in fewer {
    any other in more { identical(item, other) }
  }
}

proof fn stays_drawable(stroke: Stroke, fewer: [Curve], more: [Curve]) {
  require is_among(fewer, more), is_drawable(stroke, fewer)
  claim is_drawable(stroke, more)

  stays_established(stroke.from, fewer, more)
  stays_established(stroke.to, fewer, more)
  keeps_its_marks(stroke.curve, fewer, more)
}

proof fn keeps_its_marks(curve: Curve, fewer: [Curve], more: [Curve]) {
  require is_among(fewer, more)
  claim is_among(marks_on(curve, fewer), marks_on(curve, more))

  met = fewer.flat_map(guide => intersections(curve, guide))
  more_met = more.flat_map(guide => intersections(curve, guide))
  prove is_among(met, more_met)
  prove every point in marks_on(curve, fewer) {
    any other in marks_on(curve, more) { identical(point, other) }
  } by {
    stays_established(point, fewer, more)
    prove any other in met + [origin, first_point] { identical(point, other) }
  }
}

proof fn stays_established(point: Point, fewer: [Curve], more: [Curve]) {
  require is_among(fewer, more)
  claim if is_established(point, fewer) { is_established(point, more) }
}
