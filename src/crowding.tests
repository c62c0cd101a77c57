import vectors { vec2 }
import ./geometry { circle_through, line_through, unit_at }
import ./lesson { Stroke }
import ./paper { Paper, a4 }
import ./samples { Slack, daisy, quick_lesson, ruled, swung }
import ./student
import ./symmetry { Symmetry }

// Two lines that cross at this angle, `gap` to the right of the point.
fn crossing_beside(point: Point, gap: F64, degrees: F64) -> List<Curve> {
  crossing = point + vec2(gap, 0.0)
  [:line(crossing, unit_at(0.0)), :line(crossing, unit_at(degrees.to_radians()))]
}

test "a point is crowded by another firm crossing that's under 2 mm away on paper" {
  (gap, degrees, oa_mm, is_crowded) = each(
    (0.039, 90.0, 50, true),
    (0.04, 90.0, 50, false),
    (0.04, 90.0, 49, true),
    (1e-6, 90.0, 50, true),
    (0.0, 90.0, 50, false),
    (0.02, 25.1, 50, true),
    (0.02, 24.9, 50, false),
  )
  point = each(vec2(0.3, 0.7), vec2(-2.05, 0.0))
  line = ruled(first_point + vec2(0.0, 1.0), point)
  step = Step { strokes: [each(swung(point, origin), swung(origin, point), line)] }
  expect cross_near_dots(crossing_beside(point, gap, degrees), step, oa_mm) == is_crowded
}

test "O and A are never crowded" {
  step = Step { strokes: [swung(origin, first_point)] }
  expect not cross_near_dots(crossing_beside(each(origin, first_point), 0.02, 90.0), step, 50)
}

// The daisy's OA is 45 mm on 120 mm paper.
test "only the guides of earlier steps crowd a point" {
  var lesson = daisy()
  beside = lesson.steps[3].strokes[0].from * 1.02
  extra = Stroke { curve: line_through(origin, beside), from: origin, to: first_point }
  wide = Stroke { curve: circle_through(origin, beside), from: origin, to: first_point }
  at = each(3, 4)
  lesson.steps.insert(at, Step { strokes: [extra, wide] })
  expect has_crowded_point(Drawing(lesson, 120)) == (at == 3)
}

test "a step's own guides call for marking its dots first, unless there's only one" {
  point = vec2(0.3, 0.7)
  [level, upright] = crossing_beside(point, 0.039, 90.0) else panic("two lines cross")
  pair = Step { strokes: [level, upright].map(curve => Stroke { curve, from: point, to: origin }) }
  expect must_mark_first(pair, [], 51) and not must_mark_first(pair, [], 52)
  expect not must_mark_first(Step { strokes: pair.strokes[..1] }, [upright], 51)
}

test "a student never has to choose between crossings that are within 2 mm" (
  symmetry: Symmetry,
  slack: Slack,
  seed: Int,
  paper: Paper,
) {
  set_time_limit(120s)
  lesson = quick_lesson(symmetry, slack, seed)
  expect not student.is_crowded_on(a4, lesson)
  expect has_crowded_point(Drawing(lesson, paper)) == student.is_crowded_on(paper, lesson)
}
