// How two petals lie to each other. Unlike a footprint, this doesn't sample: it cuts one outline
// wherever it meets the other's guides, so that each stretch is wholly in, out or on the other.
import math { pi, tau }
import ./geometry { Point, distance, intersections, tolerance }
import ./petals { Edge, Petal }

// The outlines may touch, or share edges.
pub fn lies_within(inner: Petal, outer: Petal) -> Bool {
  stretches_off(inner, outer).all(point => encloses(outer, point))
}

// Whether one outline runs both inside and outside the other.
pub fn outlines_cross(a: Petal, b: Petal) -> Bool {
  points = stretches_off(a, b)
  0 < points.count(point => encloses(b, point)) < points.size
}

// The middle of each stretch of the petal's outline that's off the other's.
fn stretches_off(petal: Petal, other: Petal) -> List<Point> {
  var middles = List<Point>()
  for edge in petal.edges {
    cuts = cuts_along(edge, other)
    for at in 1..cuts.size { middles.push(edge.point_at((cuts[at - 1] + cuts[at]) / 2.0)) }
  }

  middles.filter(middle => other.edges.all(edge => {
    not edge.curve.passes_through(middle) or edge.distance_to(middle) >= tolerance
  }))
}

// The edge's ends, and where it meets the other petal's guides, as rising fractions of its length.
fn cuts_along(edge: Edge, other: Petal) -> List<F64> {
  var cuts: List<F64> = [0.0, 1.0]
  for other_edge in other.edges {
    for point in intersections(edge.curve, other_edge.curve) {
      if edge.fraction_at(point) is some(fraction) { cuts.push(fraction) }
    }
  }

  cuts.sorted_by(cut => cut)
}

// An outline makes a whole turn around a point inside it, and none around a point outside.
fn encloses(petal: Petal, point: Point) -> Bool {
  petal.edges.sum(edge => turn_around(edge, point)).abs() > pi
}

fn turn_around(edge: Edge, point: Point) -> F64 {
  from = edge.first_point() - point
  to = edge.last_point() - point
  turn = from.cross(to).atan2(from.dot(to))
  :circle(center, radius) = edge.curve else return turn
  if distance(center, point) >= radius { return turn }

  // Seen from inside its circle, an arc only turns one way, and may pass a half turn.
  sense = if edge.end < edge.start { -1.0 } else { 1.0 }
  sense * if edge.is_whole_circle() { tau } else { (sense * turn).floor_mod(tau) }
}
