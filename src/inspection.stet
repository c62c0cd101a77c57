// Follows a finished lesson as a student would, by measurement alone. It knows nothing of the
// figure or the plan that the lesson came from, so a slip in those can't pass unseen.
import math { tau }
import ./figure { first_point }
import ./geometry { Curve, Point, circle_through, coincide, cross_firmly, line_through, origin }
import ./geometry { unit_at }
import ./lesson { Lesson, Step, Stroke, guides_of, step_count }
import ./petals { Petal }
import ./rings { Ring }
import ./rules
import ./symmetry { Motion, Symmetry }

pub type Fault =
  | over_budget
  | unlocated_point
  | guide_misses_its_points
  | no_petals
  | open_petal
  | edge_off_the_guides
  | not_symmetrical

pub fn find_fault(lesson: Lesson, budget: Int) -> Fault? {
  claim (result is none) == rules.keeps_the_rules(lesson, budget)

  if step_count(lesson.steps) > budget { return :over_budget }
  if fault_in_steps(lesson.steps) is some(fault) { return fault }
  if fault_in_petals(lesson) is some(fault) { return fault }
  if not lesson.rings.all(ring => is_symmetrical(ring, lesson.symmetry)) { return :not_symmetrical }
  none
}

fn fault_in_steps(steps: [Step]) -> Fault? {
  claim (result is none) == rules.uses_only_earlier_points(steps)

  for index, step in steps {
    if fault_in_step(step, guides_of(steps[..index])) is some(fault) { return fault }
  }

  none
}

fn fault_in_step(step: Step, earlier: [Curve]) -> Fault? {
  claim (result is none) == rules.uses_only_points_of(step, earlier)

  for stroke in step.strokes {
    if not can_locate(stroke.from, earlier) or not can_locate(stroke.to, earlier) {
      return :unlocated_point
    }

    if not follows_its_points(stroke) { return :guide_misses_its_points }
  }

  none
}

fn fault_in_petals(lesson: Lesson) -> Fault? {
  claim (result is none) == rules.has_closed_petals_on_guides(lesson)

  if lesson.rings.all(ring => ring.petals.size <= 1) { return :no_petals }

  guides = guides_of(lesson.steps)
  for ring in lesson.rings {
    if not ring.petals.all(is_closed) { return :open_petal }
    if not ring.petals.all(petal => lies_on(petal, guides)) { return :edge_off_the_guides }
  }

  none
}

fn can_locate(point: Point, guides: [Curve]) -> Bool {
  claim result == rules.is_established(point, guides)

  if coincide(point, origin) or coincide(point, first_point) { return true }
  through = guides.filter(guide => guide.passes_through(point))
  through.any(a => through.any(b => cross_firmly(a, b, point)))
}

fn follows_its_points(stroke: Stroke) -> Bool {
  claim result == rules.is_given_by_its_points(stroke)

  not coincide(stroke.from, stroke.to) and stroke.curve.coincides_with(match stroke.curve {
    :circle(_, _) => circle_through(stroke.from, stroke.to)
    :line(_, _) => line_through(stroke.from, stroke.to)
  })
}

fn is_closed(petal: Petal) -> Bool {
  claim result == rules.is_a_loop(petal)

  edges = petal.edges
  not edges.is_empty() and every at, edge in edges {
    coincide(edge.last_point(), edges[(at + 1) % edges.size].first_point())
  }
}

fn lies_on(petal: Petal, guides: [Curve]) -> Bool {
  petal.edges.all(edge => guides.any(guide => guide.coincides_with(edge.curve)))
}

fn is_symmetrical(ring: Ring, symmetry: Symmetry) -> Bool {
  claim result == rules.has_symmetry(ring, symmetry)

  every turns in 0..symmetry {
    turn = unit_at(tau * F64(turns) / F64(symmetry))
    maps_onto_itself(ring, Motion { turn, is_mirrored: false })
      and maps_onto_itself(ring, Motion { turn, is_mirrored: true })
  }
}

fn maps_onto_itself(ring: Ring, motion: Motion) -> Bool {
  claim result == rules.is_unchanged_by(ring, motion)

  ring.petals.all(petal => petal.edges.all(edge => {
    curve = motion.move_curve(edge.curve)
    middle = motion.move_point(edge.point_at(0.5))
    ring.petals.any(other => other.edges.any(image => {
      image.length().is_near(edge.length(), 1e-6)
        and image.curve.coincides_with(curve)
        and (image.is_whole_circle() or coincide(image.point_at(0.5), middle))
    }))
  }))
}
