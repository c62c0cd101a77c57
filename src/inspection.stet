// Follows a finished lesson as a student would, by measurement alone. It knows nothing of the
// figure or the plan that the lesson came from, so a slip in those can't pass unseen.
import math { tau }
import ./crowding { has_crowded_point }
import ./drawing { Drawing }
import ./figure { first_point, min_line_span, max_reach }
import ./geometry { Curve, Point, circle_through, coincide, cross_firmly, line_through, origin }
import ./geometry { distance, intersections, tolerance, unit_at }
import ./growth { min_guide_gap }
import ./lesson { Lesson, Step, Stroke, guides_of, step_count }
import ./ordering { gets_no_further }
import ./overlap { is_painted_over, lies_within, outlines_cross }
import ./paper { a4 }
import ./petals { Petal }
import ./rings { Ring }
import ./rules
import ./symmetry { Motion, Symmetry, family_of }

pub type Fault =
  | over_budget
  | unlocated_point
  | guide_misses_its_points
  | no_petals
  | open_petal
  | edge_off_the_guides
  | spare_guide
  | doubled_guide
  | not_one_family
  | not_symmetrical
  | off_the_plate
  | crossed_outlines
  | hidden_petal
  | crowded_point

pub fn find_fault(lesson: Lesson, budget: Int) -> Fault? {
  claim (result is none) == rules.keeps_the_rules(lesson, budget)

  if step_count(lesson.steps) > budget { return :over_budget }
  if fault_in_steps(lesson.steps) is some(fault) { return fault }
  if fault_in_petals(lesson) is some(fault) { return fault }
  if has_spare_guide(lesson) { return :spare_guide }
  if has_doubled_guide(guides_of(lesson.steps)) { return :doubled_guide }
  if not lesson.steps.all(step => is_uniform(step, lesson.symmetry)) { return :not_one_family }
  if not lesson.rings.all(ring => is_symmetrical(ring, lesson.symmetry)) { return :not_symmetrical }
  if fault_in_nesting(lesson.rings.flat_map(ring => ring.petals)) is some(fault) { return fault }
  if has_crowded_point(Drawing(lesson, a4)) { return :crowded_point }
  none
}

fn fault_in_steps(steps: [Step]) -> Fault? {
  claim (result is none) == rules.uses_only_earlier_points(steps)

  for index, step in steps {
    if fault_in_step(step, guides_of(steps[..index])) is some(fault) { return fault }
  }

  none
}

fn fault_in_step(step: Step, earlier: [Curve]) -> Fault? {
  claim (result is none) == rules.uses_only_points_of(step, earlier)

  for stroke in step.strokes {
    if not can_locate(stroke.from, earlier) or not can_locate(stroke.to, earlier) {
      return :unlocated_point
    }

    if not follows_its_points(stroke) { return :guide_misses_its_points }
  }

  none
}

fn fault_in_petals(lesson: Lesson) -> Fault? {
  claim (result is none) == rules.has_closed_petals_on_guides(lesson)

  if lesson.rings.all(ring => ring.petals.size <= 1) { return :no_petals }

  guides = guides_of(lesson.steps)
  for ring in lesson.rings {
    if not ring.petals.all(is_closed) { return :open_petal }
    if not ring.petals.all(petal => lies_on(petal, guides)) { return :edge_off_the_guides }
  }

  none
}

fn fault_in_nesting(petals: [Petal]) -> Fault? {
  claim (result is none) == (rules.is_nested(petals) and rules.shows_every_petal(petals))

  for index, petal in petals {
    if not lies_within(petal, petals[0]) { return :off_the_plate }
    for earlier in petals[..index] {
      if outlines_cross(petal, earlier) { return :crossed_outlines }
      if lies_within(earlier, petal) { return :hidden_petal }
    }
  }

  for index in 1..petals.size {
    if is_painted_over(petals[index], petals[index + 1..]) { return :hidden_petal }
  }

  none
}

pub fn can_locate(point: Point, guides: [Curve]) -> Bool {
  claim result == rules.is_established(point, guides)

  if coincide(point, origin) or coincide(point, first_point) { return true }
  through = guides.filter(guide => guide.passes_through(point))
  through.any(a => through.any(b => cross_firmly(a, b, point)))
}

fn follows_its_points(stroke: Stroke) -> Bool {
  claim result == rules.is_given_by_its_points(stroke)

  not coincide(stroke.from, stroke.to) and stroke.curve.coincides_with(match stroke.curve {
    :circle(_, _) => circle_through(stroke.from, stroke.to)
    :line(_, _) => line_through(stroke.from, stroke.to)
  })
}

fn is_closed(petal: Petal) -> Bool {
  claim result == rules.is_a_loop(petal)

  edges = petal.edges
  not edges.is_empty() and every at, edge in edges {
    coincide(edge.last_point(), edges[(at + 1) % edges.size].first_point())
  }
}

fn lies_on(petal: Petal, guides: [Curve]) -> Bool {
  petal.edges.all(edge => guides.any(guide => guide.coincides_with(edge.curve)))
}

pub fn has_spare_guide(lesson: Lesson) -> Bool {
  claim result == not rules.needs_every_guide(lesson)

  for guide in guides_of(lesson.steps) {
    if not carries_an_edge(guide, lesson.rings) and can_skip(guide, lesson.steps) { return true }
  }

  false
}

fn carries_an_edge(guide: Curve, rings: [Ring]) -> Bool {
  claim result == rules.is_inked(guide, rings)

  rings.any(ring => ring.petals.any(petal => {
    petal.edges.any(edge => guide.coincides_with(edge.curve))
  }))
}

// Drawing a guide never loses a point, so it can't hurt to take any step that can be taken.
fn can_skip(skipped: Curve, steps: [Step]) -> Bool {
  claim result == rules.can_be_skipped(skipped, steps)

  var order = List<Size>(), drawn = List<Curve>()
  while next_step(steps, order, drawn, skipped) is some(index) {
    invariant identical(drawn, rules.drawn_by(order, steps, skipped))
    invariant rules.can_be_followed(order, steps, skipped)

    order.push(index)
    drawn += steps[index].strokes
      .map(stroke => stroke.curve)
      .filter(guide => not guide.coincides_with(skipped))
  }

  prove every other: List<Size> {
    if rules.can_be_followed(other, steps, skipped) {
      every index in other { order.has(index) }
    }
  } by {
    gets_no_further(other, order, steps, skipped)
  }

  every index in 0..steps.size { order.has(index) }
}

fn next_step(steps: [Step], taken: [Size], drawn: [Curve], skipped: Curve) -> Size? {
  claim if result is some(index) {
    index < steps.size and rules.can_be_taken(steps[index], drawn, skipped)
  } else {
    every index, step in steps {
      taken.has(index) or not rules.can_be_taken(step, drawn, skipped)
    }
  }

  for index, step in steps {
    if not taken.has(index) and can_take(step, drawn, skipped) { return index }
  }

  none
}

fn can_take(step: Step, drawn: [Curve], skipped: Curve) -> Bool {
  claim result == rules.can_be_taken(step, drawn, skipped)

  step.strokes.all(stroke => stroke.curve.coincides_with(skipped) or can_draw(stroke, drawn))
}

// Other points only count if they're clear of the limits, so that rounding can't make a guide look
// spare here after trimming found it needed.
fn can_draw(stroke: Stroke, guides: [Curve]) -> Bool {
  claim result == rules.is_drawable(stroke, guides)

  if can_locate(stroke.from, guides) and can_locate(stroke.to, guides) { return true }
  marks = locate_along(stroke.curve, guides)
  match stroke.curve {
    :circle(_, _) => can_locate(stroke.from, guides) and not marks.is_empty()
    :line(_, _) => marks.any(a => marks.any(b => distance(a, b) >= min_line_span + tolerance))
  }
}

fn locate_along(curve: Curve, guides: [Curve]) -> List<Point> {
  claim identical(result, rules.marks_on(curve, guides))

  met = guides.flat_map(guide => intersections(curve, guide)) + [origin, first_point]
  met.filter(point => {
    point.length() <= max_reach - tolerance
      and curve.passes_through(point)
      and can_locate(point, guides)
  })
}

fn has_doubled_guide(guides: [Curve]) -> Bool {
  claim result == not rules.are_distinct(guides)

  for id, guide in guides {
    if not guides[..id].all(earlier => guide.gap_to(earlier) >= min_guide_gap) { return true }
  }

  false
}

fn is_uniform(step: Step, symmetry: Symmetry) -> Bool {
  claim result == rules.is_one_family(step, symmetry)

  if step.strokes.is_empty() { return false }
  family = family_of(step.strokes[0].curve, symmetry)
  step.strokes.all(stroke => family.any(member => member.coincides_with(stroke.curve)))
}

fn is_symmetrical(ring: Ring, symmetry: Symmetry) -> Bool {
  claim result == rules.has_symmetry(ring, symmetry)

  every turns in 0..symmetry {
    turn = unit_at(tau * F64(turns) / F64(symmetry))
    maps_onto_itself(ring, Motion { turn, is_mirrored: false })
      and maps_onto_itself(ring, Motion { turn, is_mirrored: true })
  }
}

fn maps_onto_itself(ring: Ring, motion: Motion) -> Bool {
  claim result == rules.is_unchanged_by(ring, motion)

  ring.petals.all(petal => petal.edges.all(edge => {
    curve = motion.move_curve(edge.curve)
    middle = motion.move_point(edge.point_at(0.5))
    ring.petals.any(other => other.edges.any(image => {
      image.length().is_near(edge.length(), 1e-6)
        and image.curve.coincides_with(curve)
        and (image.is_whole_circle() or coincide(image.point_at(0.5), middle))
    }))
  }))
}
