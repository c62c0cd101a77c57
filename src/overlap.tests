import vectors { vec2 }
import ./geometry { line_through, origin, unit_at }
import ./samples { Layers, daisy, disc, slice }

type Coordinate = Int where -4 <= it <= 4
type Radius = Int where 1 <= it <= 6
data Disc { x: Coordinate, y: Coordinate, radius: Radius, start: u8, is_clockwise: Bool }

fn Disc.petal(self) -> Petal {
  start = F64(@start)
  end = start + if @is_clockwise { -tau } else { tau }
  Petal { edges: [Edge { curve: :circle(vec2(F64(@x), F64(@y)), F64(@radius)), start, end }] }
}

test "discs cross or nest as whole-number arithmetic says" (a: Disc, b: Disc) {
  apart = (a.x - b.x).pow(2) + (a.y - b.y).pow(2)
  expect outlines_cross(a.petal(), b.petal())
    == ((a.radius - b.radius).pow(2) < apart < (a.radius + b.radius).pow(2))
  expect lies_within(a.petal(), b.petal())
    == (a.radius <= b.radius and apart <= (a.radius - b.radius).pow(2))
}

test "a tip may touch a rim, but not pass it by a hair" {
  lens = daisy().rings[1].petals[each(0..6)]
  expect lies_within(lens, disc(origin, 1.0)) and not lies_within(disc(origin, 1.0), lens)
  expect not outlines_cross(lens, disc(origin, 1.0))
  smaller = disc(origin, 1.0 - 1e-6)
  expect outlines_cross(lens, smaller) and outlines_cross(smaller, lens)
}

test "petals may share an edge, and one that lies across it crosses both" {
  rim = disc(origin, 1.0).edges[0]
  diameter = Edge { curve: line_through(origin, unit_at(0.0)), start: -1.0, end: 1.0 }
  upper = Petal { edges: [Edge { ..rim, end: pi }, diameter] }
  lower = Petal { edges: [Edge { ..rim, end: -pi }, diameter] }
  expect not outlines_cross(upper, lower) and not lies_within(upper, lower)
  for half in [upper, lower] {
    expect lies_within(half, disc(origin, 1.0))
    expect outlines_cross(disc(origin, 0.5), half) and outlines_cross(half, disc(origin, 0.5))
  }
}

type Slices = List<Layers> where 2 <= it.size <= 6

test "a disc is painted over just when every slice of it is, however thickly" (slices: Slices) {
  var later: List<Petal> = [disc(vec2(3.0, 0.0), 2.0)]
  for at, layers in slices {
    for layer in 0..layers { later.push(slice(at, slices.size, 1.0 - 0.1 * F64(layer))) }
  }

  expect is_painted_over(disc(origin, 1.0), later) == not slices.has(0)
}
