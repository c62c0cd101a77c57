// Checks that the pieces left by `--arcs` are enough to follow the lesson from. It knows nothing of
// how they were cut, so a slip in that can't pass unseen.
import ./drawing { Drawing }
import ./geometry { Curve, Point }
import ./inspection { can_locate }
import ./lesson { Lesson, Step, guides_of }
import ./petals { Edge }
import ./rings { Ring }
import ./rules

pub fn is_enough_pencil(pieces: [Edge], drawing: Drawing) -> Bool {
  claim result == rules.has_enough_pencil(drawing.lesson, drawing.paper, pieces)

  can_mark_every_point(pieces, drawing.lesson.steps, drawing.oa_mm)
    and can_ink(pieces, drawing.lesson.rings)
}

fn can_mark_every_point(pieces: [Edge], steps: [Step], oa_mm: Int) -> Bool {
  claim result == rules.shows_every_point(pieces, steps, oa_mm)

  for index, step in steps {
    if not can_mark_points_of(pieces, step, guides_of(steps[..index]), oa_mm) { return false }
  }

  true
}

fn can_mark_points_of(pieces: [Edge], step: Step, earlier: [Curve], oa_mm: Int) -> Bool {
  claim result == rules.shows_points_of(pieces, step, earlier, oa_mm)

  step.strokes.all(stroke => {
    can_mark(pieces, stroke.from, earlier, oa_mm) and can_mark(pieces, stroke.to, earlier, oa_mm)
  })
}

// A crossing is plain to see if both guides run on this far each way.
const min_arm_mm = 8.0

fn can_mark(pieces: [Edge], point: Point, guides: [Curve], oa_mm: Int) -> Bool {
  claim result == rules.shows_point(pieces, point, guides, oa_mm)

  arm = min_arm_mm / F64(oa_mm)
  can_locate(point, guides.filter(guide => has_piece_past(pieces, guide, point, arm)))
}

fn can_ink(pieces: [Edge], rings: [Ring]) -> Bool {
  claim result == rules.shows_every_edge(pieces, rings)

  rings.all(ring => ring.petals.all(petal => petal.edges.all(edge => {
    has_piece_past(pieces, edge.curve, edge.point_at(0.5), edge.length() / 2.0)
  })))
}

// A piece's ends were rounded to nanometers, and this is at least seventeen of them.
const piece_tolerance = 1e-6

fn has_piece_past(pieces: [Edge], guide: Curve, point: Point, length: F64) -> Bool {
  claim result == rules.is_drawn_past(pieces, guide, point, length)

  pieces.any(piece => {
    guide.coincides_with(piece.curve) and piece.runs_past(point, length - piece_tolerance)
  })
}
