// Circles and lines in the plane. The rosette's center, O, is the origin, and its first circle has
// radius 1. So lengths are in units of OA, and `oa_mm` is what one of those measures on paper.
import math { tau }
import vectors { Vec2, vec2 }

pub type Point = Vec2<F64>

// Lengths that differ by less than this are equal, and differ only by rounding.
pub const tolerance = 1e-9

pub const origin: Point = vec2(0.0, 0.0)

pub fn distance(a: Point, b: Point) -> F64 { (a - b).length() }

pub fn coincide(a: Point, b: Point) -> Bool { distance(a, b) < tolerance }

pub fn unit_at(angle: F64) -> Point { vec2(angle.cos(), angle.sin()) }

pub fn angle_of(direction: Point) -> F64 { direction.y.atan2(direction.x) }

// A line is endless, and its direction has length 1.
pub type Curve = circle(center: Point, radius: F64) | line(anchor: Point, direction: Point)

pub fn circle_through(center: Point, point: Point) -> Curve {
  :circle(center, distance(center, point))
}

pub fn line_through(a: Point, b: Point) -> Curve {
  require not coincide(a, b)

  :line(a, (b - a) / distance(a, b))
}

pub fn Curve.distance_to(self, point: Point) -> F64 {
  match self {
    :circle(center, radius) => (distance(center, point) - radius).abs()
    :line(anchor, direction) => direction.cross(point - anchor).abs()
  }
}

pub fn Curve.passes_through(self, point: Point) -> Bool { @distance_to(point) < tolerance }

// How far the curves stray from each other near the origin. It's infinite for a circle and a line.
pub fn Curve.gap_to(self, other: Curve) -> F64 {
  match (self, other) {
    (:circle(a, a_radius), :circle(b, b_radius)) => distance(a, b) + (a_radius - b_radius).abs()
    (:line(_, a), :line(_, b)) => {
      distance(@nearest_to(origin), other.nearest_to(origin)) + a.cross(b).abs()
    }
    else => F64.infinity()
  }
}

pub fn Curve.coincides_with(self, other: Curve) -> Bool { @gap_to(other) < tolerance }

// A position along a curve is an angle on a circle, and a distance from the anchor on a line.
pub fn Curve.position_of(self, point: Point) -> F64 {
  match self {
    :circle(center, _) => angle_of(point - center).floor_mod(tau)
    :line(anchor, direction) => direction.dot(point - anchor)
  }
}

pub fn Curve.point_at(self, position: F64) -> Point {
  match self {
    :circle(center, radius) => center + unit_at(position) * radius
    :line(anchor, direction) => anchor + direction * position
  }
}

pub fn Curve.nearest_to(self, point: Point) -> Point { @point_at(@position_of(point)) }

// The unit tangent at a point of the curve, toward greater positions.
pub fn Curve.tangent_at(self, point: Point) -> Point {
  match self {
    :circle(center, radius) => (point - center).perpendicular() / radius
    :line(_, direction) => direction
  }
}

// Curves that only touch have one intersection. Curves that coincide have none.
pub fn intersections(a: Curve, b: Curve) -> List<Point> {
  match (a, b) {
    (:circle(center, radius), :circle(other_center, other_radius)) => {
      apart = distance(center, other_center)
      if apart < tolerance { return [] }
      overlap = min(radius + other_radius - apart, apart - (radius - other_radius).abs())
      toward = (other_center - center) / apart
      along = (apart * apart + radius * radius - other_radius * other_radius) / (2.0 * apart)
      chord_ends(center + toward * along, toward.perpendicular(), radius, along, overlap)
    }
    (:circle(center, radius), :line(anchor, direction)) => {
      foot = anchor + direction * direction.dot(center - anchor)
      apart = distance(center, foot)
      chord_ends(foot, direction, radius, apart, radius - apart)
    }
    (:line(_, _), :circle(_, _)) => intersections(b, a)
    (:line(anchor, direction), :line(other_anchor, other_direction)) => {
      sine = direction.cross(other_direction)
      if sine.abs() < tolerance { return [] }
      [anchor + direction * ((other_anchor - anchor).cross(other_direction) / sine)]
    }
  }
}

// The ends of a chord that's `offset` from its circle's center. Touching is decided by how far the
// curves overlap, because the square root would turn a rounding error into two distinct points.
fn chord_ends(
  middle: Point,
  direction: Point,
  radius: F64,
  offset: F64,
  overlap: F64,
) -> List<Point> {
  if overlap < -tolerance { return [] }
  if overlap < tolerance { return [middle] }
  half = direction * (radius * radius - offset * offset).sqrt()
  [middle + half, middle - half]
}

// Pencil lines that meet at less than this run together, so that their crossing can't be located.
pub const min_crossing_degrees = 25.0

const min_crossing_sine = min_crossing_degrees.to_radians().sin()

// Whether two curves that meet at the point do so steeply enough to locate it by hand.
pub fn cross_firmly(a: Curve, b: Curve, point: Point) -> Bool {
  a.tangent_at(point).cross(b.tangent_at(point)).abs() >= min_crossing_sine
}
