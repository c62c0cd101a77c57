import vectors { vec2 }
import ./geometry { circle_through, line_through, unit_at }
import ./paper { Paper, a4 }
import ./samples { Slack, daisy, quick_lesson, ruled, swung }
import ./symmetry { Symmetry }

fn lengths_in(step: Step, pieces: [Edge], oa_mm: F64) -> List<F64> {
  step.strokes
    .flat_map(stroke => lying_on(stroke.curve, pieces))
    .map(piece => (piece.length() * oa_mm).round_to(2))
}

// OA is 90 mm, so a circle is 565.49 mm around, and a third of each outer one is inked.
test "the daisy needs its first circle, a diameter and a third of each other circle" {
  pieces = needed_pieces(Drawing(daisy(), a4))
  expect daisy().steps.map(step => lengths_in(step, pieces, 90.0))
    == [[565.49], [196.0], [204.5, 204.5], [204.5, 204.5, 204.5, 204.5]]
  expect pieces.count(piece => piece.is_whole_circle()) == 1
}

// OA is 35 mm, so the line is 70 + 16 mm long, and an arc is 73.3 + 16.
test "on a card, the pencil still runs on a true 8 mm" {
  pieces = needed_pieces(Drawing(daisy(), 100))
  expect daisy().steps.map(step => lengths_in(step, pieces, 35.0))
    == [[219.91], [86.0], [89.3, 89.3], [89.3, 89.3, 89.3, 89.3]]
}

const oa_nm = 50_000_000.0

test "the least circle on the least paper is whole" {
  stroke = swung(first_point, first_point * 1.15)
  expect cut_down(stroke, [spot_on(stroke.curve, stroke.to)], 17_000_000.0) is [arc]
    and arc.is_whole_circle()
}

test "a circle about O is whole, however little of it is needed" {
  stroke = swung(origin, first_point)
  expect cut_down(stroke, [spot_on(stroke.curve, -first_point)], oa_nm)
    == [Edge { curve: stroke.curve, start: 0.0, end: tau }]
}

test "a circle that isn't about O needn't reach the point that opens the compass" {
  stroke = swung(first_point, origin)
  expect cut_down(stroke, [spot_on(stroke.curve, vec2(2.0, 0.0))], oa_nm) is [arc]
    and arc.start.is_near(-0.16, 1e-6)
    and arc.end.is_near(0.16, 1e-6)
}

test "a circle that's inked all around is whole, in either direction" {
  stroke = swung(first_point, origin)
  inked = Edge { curve: stroke.curve, start: 1.0, end: 1.0 + each(tau, -tau) }
  expect cut_down(stroke, [inked], oa_nm) is [arc] and arc.is_whole_circle()
}

test "a line joins its own two points to an edge that's measured the other way" {
  inked = Edge { curve: line_through(-first_point, vec2(-2.0, 0.0)), start: 0.0, end: 0.5 }
  expect cut_down(ruled(origin, first_point), [inked], oa_nm) is [piece]
    and coincide(piece.first_point(), vec2(-1.66, 0.0))
    and coincide(piece.last_point(), vec2(1.16, 0.0))
}

const spot = vec2(0.0, 1.0)

// A line through the spot, which is ruled through other points.
fn passing_at(degrees: F64) -> Step {
  direction = unit_at(degrees.to_radians())
  Step { strokes: [ruled(spot - direction * 0.5, spot + direction * 0.5)] }
}

fn using_the_spot() -> Step { Step { strokes: [swung(spot, origin)] } }

fn needs_by_step(steps: [Step]) -> List<Int> {
  steps.map(step => lying_on(step.strokes[0].curve, crossings_in_use(steps)).size)
}

test "a point needs every guide that crosses another firmly there, and no other" {
  steps = [0.0, 15.0, 30.0, 35.0].map(passing_at) + [using_the_spot()]
  expect needs_by_step(steps) == [1, 0, 1, 1, 0]
}

test "a point that's used again needs no guide that came after its first use" {
  steps = [passing_at(0.0), passing_at(60.0), using_the_spot(), passing_at(120.0), using_the_spot()]
  expect needs_by_step(steps) == [1, 1, 0, 0, 0]
}

test "O and A need no guide" {
  points = crossings_in_use(daisy().steps).map(need => need.first_point())
  expect points.size == 10
  expect not points.any(point => coincide(point, origin) or coincide(point, first_point))
}

test "a point is placed by the pair whose later step is earliest, and then whose other one is" {
  expect steps_locating(spot, [10.0, 0.0, 30.0, 90.0].map(passing_at)) == (2, 3)
  expect steps_locating(spot, [10.0, 0.0, 90.0].map(passing_at)) == (1, 3)
  expect steps_locating(spot, [10.0, 0.0].map(passing_at)) is none

  both = Step { strokes: passing_at(0.0).strokes + passing_at(30.0).strokes }
  expect steps_locating(spot, [passing_at(10.0), both]) == (2, 2)
  expect steps_locating(spot, [passing_at(90.0), both]) == (1, 2)
}

test "any lesson can be followed from its pieces" (
  symmetry: Symmetry,
  slack: Slack,
  seed: Int,
  paper: Paper,
) {
  set_time_limit(120s)
  lesson = quick_lesson(symmetry, slack, seed)
  for size in [a4, paper] {
    drawing = Drawing(lesson, size)
    expect is_enough_pencil(cut_guides(drawing), drawing)
  }
}
