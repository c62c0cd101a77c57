// How two petals lie to each other. Unlike a footprint, this doesn't sample: it cuts one outline
// wherever it meets the other's guides, so that each stretch is wholly in, out or on the other.
import math { pi, tau }
import ./geometry { Point, distance, intersections, tolerance }
import ./petals { Edge, Petal }

// The outlines may touch, or share edges.
pub fn lies_within(inner: Petal, outer: Petal) -> Bool {
  inner.edges.all(edge => stretches_off(edge, outer).all(point => encloses(outer, point)))
}

// Whether one outline runs both inside and outside the other.
pub fn outlines_cross(a: Petal, b: Petal) -> Bool {
  points = a.edges.flat_map(edge => stretches_off(edge, b))
  0 < points.count(point => encloses(b, point)) < points.size
}

// Whether the petals that are painted later leave nothing of this one to be seen. None of them may
// cross another, and each has to come after any that it lies within.
pub fn is_painted_over(petal: Petal, later: [Petal]) -> Bool {
  var outermost = List<Petal>()
  for other in later {
    if lies_within(other, petal) and not outermost.any(outer => lies_within(other, outer)) {
      outermost.push(other)
    }
  }

  outermost.sum(other => other.area()) > petal.area() - tolerance
}

// The edge's ends, and where other outlines join, leave or touch it, as rising fractions.
pub fn joins_along(edge: Edge, petals: [Petal]) -> List<F64> {
  var joins: List<F64> = [0.0, 1.0]
  for petal in petals {
    joins += cuts_along(edge, petal).filter(cut => is_on_outline(edge.point_at(cut), petal))
  }

  joins.sort_by(join => join)
  joins.dedup()
  joins
}

// The middle of each stretch of the edge that's off the petal's outline.
fn stretches_off(edge: Edge, petal: Petal) -> List<Point> {
  cuts = cuts_along(edge, petal)
  var middles = List<Point>()
  for at in 1..cuts.size {
    middle = edge.point_at((cuts[at - 1] + cuts[at]) / 2.0)
    if not is_on_outline(middle, petal) { middles.push(middle) }
  }

  middles
}

fn is_on_outline(point: Point, petal: Petal) -> Bool {
  petal.edges.any(edge => edge.curve.passes_through(point) and edge.distance_to(point) < tolerance)
}

// The edge's ends, and where it meets the other petal's guides, as rising fractions of its length.
fn cuts_along(edge: Edge, other: Petal) -> List<F64> {
  var cuts: List<F64> = [0.0, 1.0]
  for other_edge in other.edges {
    for point in intersections(edge.curve, other_edge.curve) {
      if edge.fraction_at(point) is some(fraction) { cuts.push(fraction) }
    }
  }

  cuts.sorted_by(cut => cut)
}

// An outline makes a whole turn around a point inside it, and none around a point outside.
pub fn encloses(petal: Petal, point: Point) -> Bool {
  petal.edges.sum(edge => turn_around(edge, point)).abs() > pi
}

fn turn_around(edge: Edge, point: Point) -> F64 {
  from = edge.first_point() - point
  to = edge.last_point() - point
  turn = from.cross(to).atan2(from.dot(to))
  :circle(center, radius) = edge.curve else return turn
  if distance(center, point) >= radius { return turn }

  // Seen from inside its circle, an arc only turns one way, and may pass a half turn.
  sense = if edge.end < edge.start { -1.0 } else { 1.0 }
  sense * if edge.is_whole_circle() { tau } else { (sense * turn).floor_mod(tau) }
}
