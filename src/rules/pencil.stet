// How much pencil work is enough, as src/pencil_check.stet is proved to judge it.
part of rules

// A student who draws only these pieces of the guides can still follow the lesson.
pub spec fn has_enough_pencil(lesson: Lesson, paper: Paper, pieces: [Edge]) -> Bool {
  (any oa_mm in 1..=100 {
    is_largest_fit(lesson, paper, oa_mm) and shows_every_point(pieces, lesson.steps, oa_mm)
  }) and shows_every_edge(pieces, lesson.rings)
}

pub spec fn shows_every_point(pieces: [Edge], steps: [Step], oa_mm: Int) -> Bool {
  every index, step in steps {
    shows_points_of(pieces, step, drawn_in(steps[..index]), oa_mm)
  }
}

pub spec fn shows_points_of(pieces: [Edge], step: Step, guides: [Curve], oa_mm: Int) -> Bool {
  opaque

  every stroke in step.strokes {
    shows_point(pieces, stroke.from, guides, oa_mm)
      and shows_point(pieces, stroke.to, guides, oa_mm)
  }
}

// The point is O or A, or two of the guides cross firmly there, with 8 mm of both on each side.
pub spec fn shows_point(pieces: [Edge], point: Point, guides: [Curve], oa_mm: Int) -> Bool {
  opaque

  is_established(
    point,
    guides.filter(guide => is_drawn_past(pieces, guide, point, 8.0 / F64(oa_mm))),
  )
}

pub spec fn shows_every_edge(pieces: [Edge], rings: [Ring]) -> Bool {
  every ring in rings {
    every petal in ring.petals {
      every edge in petal.edges {
        is_drawn_past(pieces, edge.curve, edge.point_at(0.5), edge.length() / 2.0)
      }
    }
  }
}

// One piece of the guide runs this far each way from the point, to within a millionth of OA.
pub spec fn is_drawn_past(pieces: [Edge], guide: Curve, point: Point, length: F64) -> Bool {
  any piece in pieces {
    guide.coincides_with(piece.curve) and piece.runs_past(point, length - 1e-6)
  }
}
