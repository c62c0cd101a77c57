// When a point is crowded, as src/crowding.stet is proved to judge it.
part of rules

// `oa_mm` is the distance from O to A that the lesson prints.
pub spec fn is_clear_on_paper(lesson: Lesson, paper: Paper) -> Bool {
  any oa_mm in 1..=100 {
    is_largest_fit(lesson, paper, oa_mm) and uses_only_clear_points(lesson.steps, oa_mm)
  }
}

pub spec fn uses_only_clear_points(steps: [Step], oa_mm: Int) -> Bool {
  every index, step in steps { has_clear_points(step, drawn_in(steps[..index]), oa_mm) }
}

pub spec fn has_clear_points(step: Step, guides: [Curve], oa_mm: Int) -> Bool {
  opaque

  every stroke in step.strokes {
    stands_clear(stroke.from, guides, oa_mm) and stands_clear(stroke.to, guides, oa_mm)
  }
}

// The point is O or A, or every other firm crossing of the guides is at least 2 mm away.
pub spec fn stands_clear(point: Point, guides: [Curve], oa_mm: Int) -> Bool {
  coincide(point, origin) or coincide(point, first_point) or every a in guides {
    every b in guides {
      every crossing in intersections(a, b) {
        if a.tangent_at(crossing).cross(b.tangent_at(crossing)).abs() >= sine_of_25_degrees {
          coincide(crossing, point) or distance(crossing, point) * F64(oa_mm) >= 2.0 - tolerance
        }
      }
    }
  }
}

// A lone guide is only drawn once both its points are picked.
pub spec fn crowds_its_own_points(step: Step, earlier: [Curve], oa_mm: Int) -> Bool {
  step.strokes.size >= 2 and not has_clear_points(step, earlier + drawn_in([step]), oa_mm)
}
