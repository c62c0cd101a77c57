// The rules in NOTES.md, for claims. Nothing here runs. The inspection is proved to agree with this
// file, and the parts have the rules that depend on the paper.
part rules/crowding, rules/paper, rules/pencil

import math { tau }
import ./figure { first_point, min_line_span, max_reach }
import ./geometry { Curve, Point, circle_through, coincide, line_through, origin, unit_at }
import ./geometry { distance, intersections, tolerance }
import ./lesson { Lesson, Step, Stroke }
import ./overlap { is_painted_over, lies_within, outlines_cross }
import ./paper { Paper, a4, is_largest_fit }
import ./petals { Edge, Petal }
import ./rings { Ring }
import ./symmetry { Motion, Symmetry, family_of }

pub spec fn keeps_the_rules(lesson: Lesson, budget: Int) -> Bool {
  is_within_budget(lesson, budget)
    and (every step in lesson.steps { is_one_family(step, lesson.symmetry) })
    and uses_only_earlier_points(lesson.steps)
    and has_closed_petals_on_guides(lesson)
    and needs_every_guide(lesson)
    and are_distinct(drawn_in(lesson.steps))
    and is_nested(lesson.rings.flat_map(ring => ring.petals))
    and shows_every_petal(lesson.rings.flat_map(ring => ring.petals))
    and (every ring in lesson.rings { has_symmetry(ring, lesson.symmetry) })
    and is_clear_on_paper(lesson, a4)
}

// The inking is a step too.
pub spec fn is_within_budget(lesson: Lesson, budget: Int) -> Bool {
  lesson.steps.size + 1 <= budget
}

// A budget would mean little if a step could hold any guides at all.
pub spec fn is_one_family(step: Step, symmetry: Symmetry) -> Bool {
  step.strokes.size > 0 and every stroke in step.strokes {
    any member in family_of(step.strokes[0].curve, symmetry) { member.coincides_with(stroke.curve) }
  }
}

pub spec fn uses_only_earlier_points(steps: [Step]) -> Bool {
  every index, step in steps { uses_only_points_of(step, drawn_in(steps[..index])) }
}

pub spec fn uses_only_points_of(step: Step, guides: [Curve]) -> Bool {
  every stroke in step.strokes {
    is_established(stroke.from, guides)
      and is_established(stroke.to, guides)
      and is_given_by_its_points(stroke)
  }
}

pub spec fn drawn_in(steps: [Step]) -> [Curve] {
  steps.flat_map(step => step.strokes.map(stroke => stroke.curve))
}

const sine_of_25_degrees = 25.0.to_radians().sin()

// The point is O or A, or two of the guides cross there steeply enough to locate it by hand.
pub spec fn is_established(point: Point, guides: [Curve]) -> Bool {
  coincide(point, origin) or coincide(point, first_point) or any a in guides {
    any b in guides {
      a.passes_through(point)
        and b.passes_through(point)
        and a.tangent_at(point).cross(b.tangent_at(point)).abs() >= sine_of_25_degrees
    }
  }
}

pub spec fn is_given_by_its_points(stroke: Stroke) -> Bool {
  not coincide(stroke.from, stroke.to)
    and if stroke.curve is :circle(_, _) {
      stroke.curve.coincides_with(circle_through(stroke.from, stroke.to))
    } else {
      stroke.curve.coincides_with(line_through(stroke.from, stroke.to))
    }
}

pub spec fn has_closed_petals_on_guides(lesson: Lesson) -> Bool {
  (any ring in lesson.rings { ring.petals.size > 1 }) and every ring in lesson.rings {
    every petal in ring.petals {
      is_a_loop(petal) and is_on_guides(petal, drawn_in(lesson.steps))
    }
  }
}

pub spec fn is_a_loop(petal: Petal) -> Bool {
  edges = petal.edges
  edges.size > 0
    and coincide(edges[edges.size - 1].last_point(), edges[0].first_point())
    and every at in 0..edges.size - 1 {
      coincide(edges[at].last_point(), edges[at + 1].first_point())
    }
}

pub spec fn is_on_guides(petal: Petal, guides: [Curve]) -> Bool {
  every edge in petal.edges {
    any guide in guides { guide.coincides_with(edge.curve) }
  }
}

// Each guide carries an edge, or the others couldn't be drawn without it.
pub spec fn needs_every_guide(lesson: Lesson) -> Bool {
  every guide in drawn_in(lesson.steps) {
    is_inked(guide, lesson.rings) or not can_be_skipped(guide, lesson.steps)
  }
}

pub spec fn is_inked(guide: Curve, rings: [Ring]) -> Bool {
  any ring in rings {
    any petal in ring.petals {
      any edge in petal.edges { guide.coincides_with(edge.curve) }
    }
  }
}

// Some order of the steps, given by their indexes, draws all the other guides.
pub spec fn can_be_skipped(skipped: Curve, steps: [Step]) -> Bool {
  any order: List<Size> {
    (every index in 0..steps.size { order.has(index) }) and can_be_followed(order, steps, skipped)
  }
}

pub spec fn can_be_followed(order: [Size], steps: [Step], skipped: Curve) -> Bool {
  every turn, index in order {
    index < steps.size
      and can_be_taken(steps[index], drawn_by(order[..turn], steps, skipped), skipped)
  }
}

// A step stays whole, so none of its guides helps another.
pub spec fn can_be_taken(step: Step, guides: [Curve], skipped: Curve) -> Bool {
  every stroke in step.strokes {
    stroke.curve.coincides_with(skipped) or is_drawable(stroke, guides)
  }
}

pub spec fn drawn_by(order: [Size], steps: [Step], skipped: Curve) -> [Curve] {
  order.flat_map(index => if index < steps.size {
    drawn_without(skipped, steps[index])
  } else {
    []
  })
}

pub spec fn drawn_without(skipped: Curve, step: Step) -> [Curve] {
  step.strokes.map(stroke => stroke.curve).filter(curve => not curve.coincides_with(skipped))
}

// The guides give the stroke's own two points, or others that would do as well.
pub spec fn is_drawable(stroke: Stroke, guides: [Curve]) -> Bool {
  marks = marks_on(stroke.curve, guides)
  (is_established(stroke.from, guides) and is_established(stroke.to, guides))
    or if stroke.curve is :circle(_, _) {
      is_established(stroke.from, guides) and marks.size > 0
    } else {
      any a in marks {
        any b in marks { distance(a, b) >= min_line_span + tolerance }
      }
    }
}

pub spec fn marks_on(curve: Curve, guides: [Curve]) -> [Point] {
  (guides.flat_map(guide => intersections(curve, guide)) + [origin, first_point]).filter(point => {
    point.length() <= max_reach - tolerance
      and curve.passes_through(point)
      and is_established(point, guides)
  })
}

// No guide is drawn twice, or so near another that a student would take them for each other.
pub spec fn are_distinct(guides: [Curve]) -> Bool {
  every id, guide in guides {
    every earlier in guides[..id] { guide.gap_to(earlier) >= 0.1 }
  }
}

pub spec fn has_symmetry(ring: Ring, symmetry: Symmetry) -> Bool {
  every turns in 0..symmetry {
    every is_mirrored: Bool {
      is_unchanged_by(ring, Motion { turn: unit_at(tau * F64(turns) / F64(symmetry)), is_mirrored })
    }
  }
}

pub spec fn is_unchanged_by(ring: Ring, motion: Motion) -> Bool {
  every petal in ring.petals {
    every edge in petal.edges {
      any other in ring.petals {
        any image in other.edges { is_image_of(image, edge, motion) }
      }
    }
  }
}

// A guide, a length and a middle fix an edge. A whole circle may start anywhere.
spec fn is_image_of(image: Edge, edge: Edge, motion: Motion) -> Bool {
  image.curve.coincides_with(motion.move_curve(edge.curve))
    and image.length().is_near(edge.length(), 1e-6)
    and (image.is_whole_circle()
      or coincide(image.point_at(0.5), motion.move_point(edge.point_at(0.5))))
}

// In the order of painting, each petal lies on the plate, and neither crosses nor hides another.
pub spec fn is_nested(petals: [Petal]) -> Bool {
  every index, petal in petals {
    lies_within(petal, petals[0]) and every earlier in petals[..index] {
      not outlines_cross(petal, earlier) and not lies_within(earlier, petal)
    }
  }
}

// Nor do several petals together hide one. The plate is only a backing, and needn't show.
pub spec fn shows_every_petal(petals: [Petal]) -> Bool {
  petals.size <= Size.max_items()
    and every index in 1..petals.size { not is_painted_over(petals[index], petals[index + 1..]) }
}
