const unit_circle = Curve.circle(origin, 1.0)

fn upright_at(x: F64) -> Curve { line_through(vec2(x, 0.0), vec2(x, 1.0)) }

test "two circles through each other's centers cross at the tips of a lens" {
  points = intersections(unit_circle, circle_through(vec2(1.0, 0.0), origin))
  expect points.size == 2
  expect coincide(points[0], vec2(0.5, 0.75.sqrt()))
    and coincide(points[1], vec2(0.5, -(0.75.sqrt())))
}

test "curves that touch meet once, despite rounding, and never firmly" {
  touch = unit_at(F64(each(0..12)) * tau / 12.0)
  other = each(
    circle_through(touch * 1.7, touch),
    circle_through(touch * 0.3, touch),
    circle_through(touch * -0.4, touch),
    line_through(touch, touch + touch.perpendicular()),
  )
  points = intersections(unit_circle, other)
  expect points.size == 1 and coincide(points[0], touch)
  expect not cross_firmly(unit_circle, other, touch)
}

test "curves that are apart, parallel, concentric or the same don't meet" {
  expect intersections(unit_circle, upright_at(1.1)).is_empty()
  expect intersections(upright_at(0.0), upright_at(1.0)).is_empty()
  expect intersections(unit_circle, :circle(origin, each(1.0, 2.0))).is_empty()
  expect intersections(unit_circle, :circle(vec2(each(0.1, 3.0), 0.0), 0.5)).is_empty()
}

test "a crossing is firm from 25 degrees to 155" {
  (degrees, is_firm) =
    each((24.9, false), (25.1, true), (90.0, true), (154.9, true), (155.1, false))
  slanted = line_through(origin, unit_at(degrees.to_radians()))
  expect cross_firmly(line_through(origin, vec2(1.0, 0.0)), slanted, origin) == is_firm
}

test "a line is the same whichever of its points name it" {
  expect upright_at(1.0).coincides_with(line_through(vec2(1.0, 5.0), vec2(1.0, -2.0)))
  expect not upright_at(1.0).coincides_with(upright_at(-1.0))
  expect not upright_at(0.0).coincides_with(line_through(origin, vec2(1.0, 1.0)))
}

type Coordinate = Int where -8 <= it <= 8
data Sample { x: Coordinate, y: Coordinate, is_line: Bool }

const shared_point = vec2(0.25, 0.125)

fn Sample.curve(self) -> Curve {
  point = vec2(F64(@x), F64(@y)) / 3.0
  if @is_line { line_through(point, shared_point) } else { circle_through(point, shared_point) }
}

test "curves through one point meet there, and only at points of both" (a: Sample, b: Sample) {
  points = intersections(a.curve(), b.curve())
  expect points.all(point => a.curve().passes_through(point) and b.curve().passes_through(point))
  expect a.curve().coincides_with(b.curve()) or points.any(point => coincide(point, shared_point))
}
