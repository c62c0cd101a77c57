// Cuts guides into arcs where they meet, and follows the arcs around closed petals.
import math { tau }
import ./geometry { Curve, Point, angle_of, coincide, distance, intersections, origin }
import ./point_set { PointSet }
import ./symmetry { Motion }

// The part of a guide between two positions. It runs backward if `end` is the lesser.
pub data Edge { curve: Curve, start: F64, end: F64 }

pub fn Edge.point_at(self, fraction: F64) -> Point {
  @curve.point_at(@start + (@end - @start) * fraction)
}

pub fn Edge.first_point(self) -> Point { @curve.point_at(@start) }

pub fn Edge.last_point(self) -> Point { @curve.point_at(@end) }

pub fn Edge.length(self) -> F64 {
  (@end - @start).abs() * if @curve is :circle(_, radius) { radius } else { 1.0 }
}

pub fn Edge.is_whole_circle(self) -> Bool { coincide(@first_point(), @last_point()) }

// Whether the edge includes the point of its curve that's nearest to this one.
pub fn Edge.spans(self, point: Point) -> Bool { @fraction_at(point) is not none }

// How far along the edge that nearest point is, from 0 to 1, unless it's beyond the ends.
pub fn Edge.fraction_at(self, point: Point) -> F64? {
  offset = @curve.position_of(point) - min(@start, @end)
  along = if @curve is :circle(_, _) { offset.floor_mod(tau) } else { offset }
  sweep = (@end - @start).abs()
  if not (0.0 <= along <= sweep) { return none }
  if @end < @start { 1.0 - along / sweep } else { along / sweep }
}

// Whether the edge goes on for this length each way from that nearest point.
pub fn Edge.runs_past(self, point: Point, length: F64) -> Bool {
  if @is_whole_circle() { return true }
  @fraction_at(point) is some(fraction) and min(fraction, 1.0 - fraction) * @length() >= length
}

pub fn Edge.distance_to(self, point: Point) -> F64 {
  if @spans(point) { return @curve.distance_to(point) }
  min(distance(@first_point(), point), distance(@last_point(), point))
}

// How far the edge gets from the origin.
pub fn Edge.reach(self) -> F64 {
  @far_side() else max(@first_point().length(), @last_point().length())
}

// How far its circle gets from the origin, if the edge includes that point.
fn Edge.far_side(self) -> F64? {
  :circle(center, radius) = @curve else return none
  if @spans(center * 2.0) { center.length() + radius } else { none }
}

fn Edge.moved(self, motion: Motion) -> Edge {
  curve = motion.move_curve(@curve)
  start = curve.position_of(motion.move_point(@first_point()))
  is_reversed = motion.is_mirrored and curve is :circle(_, _)
  Edge {
    curve,
    start,
    end: if is_reversed { start + @start - @end } else { start + @end - @start },
  }
}

fn Edge.reversed(self) -> Edge { Edge { curve: @curve, start: @end, end: @start } }

// The area that a ray from the origin sweeps along the edge, counterclockwise.
fn Edge.swept_area(self) -> F64 {
  triangle = @first_point().cross(@last_point()) / 2.0
  :circle(_, radius) = @curve else return triangle
  sweep = @end - @start
  triangle + radius * radius * (sweep - sweep.sin()) / 2.0
}

// A closed outline. Each edge starts where the one before it ends.
pub data Petal { edges: List<Edge> }

pub fn Petal.area(self) -> F64 { @edges.sum(edge => edge.swept_area()).abs() }

pub fn Petal.perimeter(self) -> F64 { @edges.sum(edge => edge.length()) }

// How far the outline gets from the origin. That's at a corner, or on the far side of a circle.
pub fn Petal.reach(self) -> F64 {
  var reach = 0.0
  for edge in @edges {
    reach = max(reach, edge.first_point().length())
    if edge.far_side() is some(far_side) { reach = max(reach, far_side) }
  }

  reach
}

// A point that the petal's own symmetries leave in place, and that tells it from its images.
pub fn Petal.middle(self) -> Point {
  var total = origin
  for edge in @edges { total += edge.first_point() + edge.point_at(0.5) }
  total / F64(@edges.size * 2)
}

pub fn Petal.moved(self, motion: Motion) -> Petal {
  Petal { edges: @edges.map(edge => edge.moved(motion)) }
}

// Points along the outline, at most `spacing` apart, including each edge's ends and middle.
pub fn Petal.samples(self, spacing: F64) -> List<Point> {
  @edges.flat_map(edge => {
    count = 2 * (edge.length() / spacing / 2.0).ceil().to_int_clamped(1)
    List.filled_by(count, at => edge.point_at(F64(at) / F64(count)))
  })
}

// An edge between neighboring points of a guide. Arcs come in pairs, one in each direction.
data Arc { edge: Edge, from: Size }

fn opposite_of(arc: Int) -> Int { arc ^ 1 }

// Returns every cell that the curves enclose, and the silhouette of each connected group of them.
// An outline that touches itself is left out.
pub fn find_petals(curves: [Curve]) -> List<Petal> {
  arcs = cut_into_arcs(curves)
  next = link_arcs(arcs)
  var petals = List<Petal>(), is_followed = List.filled(arcs.size, false)
  for first in 0..arcs.size {
    var outline = List<Arc>(), at = first
    while not is_followed[at] {
      is_followed[at] = true
      outline.push(arcs[at])
      at = next[at]
    }

    if is_simple(outline) { petals.push(Petal { edges: join_arcs(outline) }) }
  }

  petals
}

fn cut_into_arcs(curves: [Curve]) -> List<Arc> {
  var corners = PointSet.new(), corners_on = List.filled(curves.size, List<Size>())
  for index, curve in curves {
    for other_index, other in curves[..index] {
      for point in intersections(curve, other) {
        corner = corners.add(point)
        corners_on[index].push_unique(corner)
        corners_on[other_index].push_unique(corner)
      }
    }
  }

  var arcs = List<Arc>()
  for index, curve in curves {
    var stops = corners_on[index].map(id => (curve.position_of(corners.points[id]), id))
    stops.sort_by(stop => stop.0)
    if curve is :circle(_, _) {
      // A circle that meets nothing still needs a point to start and end at.
      if stops.is_empty() { stops.push((0.0, corners.add(curve.point_at(0.0)))) }
      stops.push((stops[0].0 + tau, stops[0].1))
    }

    for at in 1..stops.size {
      edge = Edge { curve, start: stops[at - 1].0, end: stops[at].0 }
      arcs.push(Arc { edge, from: stops[at - 1].1 })
      arcs.push(Arc { edge: edge.reversed(), from: stops[at].1 })
    }
  }

  arcs
}

// Arcs that leave a corner along one tangent have parted measurably after this distance.
const parting_distance = 1e-4

fn Arc.heading(self) -> F64 {
  angle_of(@edge.point_at(parting_distance / @edge.length()) - @edge.first_point())
}

// For each arc, finds the one that continues the outline: the sharpest turn to the left.
fn link_arcs(arcs: [Arc]) -> List<Int> {
  var departures = List.filled_by(arcs.size, id => (arcs[id].from, arcs[id].heading(), id))
  departures.sort_by(departure => departure)
  var next = List.filled(arcs.size, 0)
  for fan in departures.chunks_by(departure => departure.0) {
    for at, (_, _, leaving) in fan { next[opposite_of(fan[(at + 1) % fan.size].2)] = leaving }
  }

  next
}

fn is_simple(outline: [Arc]) -> Bool {
  if outline.is_empty() { return false }
  is_there_and_back = outline.size == 2 and outline[0].edge == outline[1].edge.reversed()
  not is_there_and_back and Set.of(outline.map(arc => arc.from)).size == outline.size
}

// Joins successive arcs of one guide, so that edges only end at true corners.
fn join_arcs(outline: [Arc]) -> List<Edge> {
  last = outline[outline.size - 1]
  corner = outline.find_where(arc => arc.edge.curve != last.edge.curve) else 0
  var edges = List<Edge>()
  for offset in 0..outline.size {
    edge = outline[(corner + offset) % outline.size].edge
    if edit edges.last() is some(previous) and previous.curve == edge.curve {
      previous.end += edge.end - edge.start
    } else {
      edges.push(edge)
    }
  }

  edges
}
