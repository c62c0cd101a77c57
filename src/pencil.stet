// Cuts a lesson's guides down to the pieces that a draughtsman would draw.
import math { tau }
import ./drawing { Drawing }
import ./figure { first_point }
import ./geometry { Curve, Point, coincide, cross_firmly, origin }
import ./lesson { Lesson, Step, Stroke, guides_of }
import ./pencil_check { is_enough_pencil }
import ./petals { Edge }
import ./rules { has_enough_pencil }
import ./spans { Span, arcs_of_circle, piece_of_line }

pub fn needed_pieces(drawing: Drawing) -> List<Edge> {
  claim has_enough_pencil(drawing.lesson, drawing.paper, result)

  pieces = cut_guides(drawing)
  if not is_enough_pencil(pieces, drawing) { panic("the arcs miss a point or an edge") }
  pieces
}

fn cut_guides(drawing: Drawing) -> List<Edge> {
  lesson = drawing.lesson
  oa_nm = F64(drawing.oa_mm * spans.nm_per_mm)
  inked = lesson.rings.flat_map(ring => ring.petals.flat_map(petal => petal.edges))
  needs = inked + crossings_in_use(lesson.steps)
  lesson.steps.flat_map(step => step.strokes.flat_map(stroke => {
    cut_down(stroke, lying_on(stroke.curve, needs), oa_nm)
  }))
}

pub fn lying_on(guide: Curve, edges: [Edge]) -> List<Edge> {
  edges.filter(edge => guide.coincides_with(edge.curve))
}

// What one circle's arcs leave out. They have to be in the order that `needed_pieces` gives.
pub fn gaps_between(arcs: [Edge]) -> List<Edge> {
  if arcs[0].is_whole_circle() { return [] }
  List.filled_by(arcs.size, at => Edge {
    curve: arcs[at].curve,
    start: arcs[at].end,
    end: if at + 1 < arcs.size { arcs[at + 1].start } else { arcs[0].start + tau },
  })
}

// Where guides locate the points in use, as edges of no length. A point is marked when it's first
// used, so no later guide is needed there.
fn crossings_in_use(steps: [Step]) -> List<Edge> {
  var marked: List<Point> = [origin, first_point], needs = List<Edge>()
  for index, step in steps {
    earlier = guides_of(steps[..index])
    for point in step.strokes.flat_map(stroke => [stroke.from, stroke.to]) {
      if marked.any(mark => coincide(mark, point)) { continue }
      marked.push(point)
      for guide in earlier {
        if earlier.any(other => locate(guide, other, point)) { needs.push(spot_on(guide, point)) }
      }
    }
  }

  needs
}

// The numbers of the two steps whose guides are the first to locate the point, the lesser first.
pub fn steps_locating(point: Point, steps: [Step]) -> (Int, Int)? {
  for later, step in steps {
    for earlier, other in steps[..later + 1] {
      if step.strokes.any(a => other.strokes.any(b => locate(a.curve, b.curve, point))) {
        return (earlier + 1, later + 1)
      }
    }
  }

  none
}

fn locate(a: Curve, b: Curve, point: Point) -> Bool {
  a.passes_through(point) and b.passes_through(point) and cross_firmly(a, b, point)
}

fn spot_on(curve: Curve, point: Point) -> Edge {
  position = curve.position_of(point)
  Edge { curve, start: position, end: position }
}

fn cut_down(stroke: Stroke, needs: [Edge], oa_nm: F64) -> List<Edge> {
  curve = stroke.curve
  match curve {
    :circle(center, _) if coincide(center, origin) => [Edge { curve, start: 0.0, end: tau }]
    :circle(_, radius) => cut_circle(curve, needs, rounded(tau * radius * oa_nm))
    :line(_, _) => [cut_line(stroke, needs, oa_nm)]
  }
}

// Every circle has a need, or the inspection would have found that it could be skipped.
fn cut_circle(curve: Curve, needs: [Edge], around: Int) -> List<Edge> {
  scale = F64(around) / tau
  needed = needs.map(need => {
    start = rounded(min(need.start, need.end) * scale).floor_mod(around)
    Span { start, end: start + rounded((need.end - need.start).abs() * scale) }
  })

  arcs_of_circle(needed, around).map(arc => edge_along(curve, arc, scale))
}

// An edge may measure the same line from another anchor, so only its ends are of use.
fn cut_line(stroke: Stroke, needs: [Edge], oa_nm: F64) -> Edge {
  ends = needs.flat_map(need => [need.first_point(), need.last_point()])
  needed = (ends + [stroke.from, stroke.to]).map(point => {
    position = rounded(stroke.curve.position_of(point) * oa_nm)
    Span { start: position, end: position }
  })

  edge_along(stroke.curve, piece_of_line(needed), oa_nm)
}

fn edge_along(curve: Curve, span: Span, scale: F64) -> Edge {
  Edge { curve, start: F64(span.start) / scale, end: F64(span.end) / scale }
}

fn rounded(length: F64) -> Int { length.round().to_int() else panic("a guide is near O") }
