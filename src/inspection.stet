// Follows a finished lesson as a student would, by measurement alone. It knows nothing of the
// figure or the plan that the lesson came from, so a slip in those can't pass unseen.
import ./figure { first_point }
import ./geometry { Curve, Point, circle_through, coincide, cross_firmly, line_through, origin }
import ./lesson { Lesson, Stroke, guides_of, step_count }
import ./petals { Petal }
import ./rings { Ring }
import ./symmetry { Symmetry, motions }

pub type Fault =
  | over_budget
  | unlocated_point
  | guide_misses_its_points
  | no_petals
  | open_petal
  | edge_off_the_guides
  | not_symmetrical

pub fn find_fault(lesson: Lesson, budget: Int) -> Fault? {
  if step_count(lesson.steps) > budget { return :over_budget }

  for index, step in lesson.steps {
    earlier = guides_of(lesson.steps[..index])
    for stroke in step.strokes {
      if not can_locate(stroke.from, earlier) or not can_locate(stroke.to, earlier) {
        return :unlocated_point
      }

      if not follows_its_points(stroke) { return :guide_misses_its_points }
    }
  }

  if lesson.rings.all(ring => ring.is_medallion()) { return :no_petals }

  guides = guides_of(lesson.steps)
  for ring in lesson.rings {
    if not ring.petals.all(is_closed) { return :open_petal }
    if not ring.petals.all(petal => lies_on(petal, guides)) { return :edge_off_the_guides }
    if not is_symmetrical(ring, lesson.symmetry) { return :not_symmetrical }
  }

  none
}

fn can_locate(point: Point, guides: [Curve]) -> Bool {
  if coincide(point, origin) or coincide(point, first_point) { return true }
  through = guides.filter(guide => guide.passes_through(point))
  through.any(a => through.any(b => cross_firmly(a, b, point)))
}

fn follows_its_points(stroke: Stroke) -> Bool {
  not coincide(stroke.from, stroke.to) and stroke.curve.coincides_with(match stroke.curve {
    :circle(_, _) => circle_through(stroke.from, stroke.to)
    :line(_, _) => line_through(stroke.from, stroke.to)
  })
}

fn is_closed(petal: Petal) -> Bool {
  edges = petal.edges
  not edges.is_empty() and every at, edge in edges {
    coincide(edge.last_point(), edges[(at + 1) % edges.size].first_point())
  }
}

fn lies_on(petal: Petal, guides: [Curve]) -> Bool {
  petal.edges.all(edge => guides.any(guide => guide.coincides_with(edge.curve)))
}

fn is_symmetrical(ring: Ring, symmetry: Symmetry) -> Bool {
  edges = ring.petals.flat_map(petal => petal.edges)
  motions(symmetry).all(motion => edges.all(edge => {
    curve = motion.move_curve(edge.curve)
    middle = motion.move_point(edge.point_at(0.5))
    edges.any(other => {
      other.length().is_near(edge.length(), 1e-6)
        and other.curve.coincides_with(curve)
        and (other.is_whole_circle() or coincide(other.point_at(0.5), middle))
    })
  }))
}
