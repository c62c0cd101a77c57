// A construction before it's trimmed: every guide tried, and every point that can be located.
import vectors { vec2 }
import ./geometry { Curve, Point, circle_through, cross_firmly, distance, intersections }
import ./geometry { line_through, origin }
import ./point_set { PointSet }
import ./symmetry { Symmetry, family_of }
import ./trim { Crossing, Guide, Landmark, Plan, Way, is_all_drawable }

// The student starts with the center, O, and this point, A.
pub const first_point: Point = vec2(1.0, 0.0)

// No point farther than this from O is used, on any paper. A lesson is scaled to fit its sheet, so
// a farther one would leave the ornament small.
pub const max_reach = 2.05

// A straightedge that's laid on two points any closer than this swings too much.
pub const min_line_span = 0.4

// `curves` runs parallel to the plan's guides, and `places` to its landmarks.
pub type Figure {
  pub readonly symmetry: Symmetry,
  pub readonly curves: List<Curve> = [],
  pub readonly places: PointSet = PointSet.new(),
  pub readonly plan: Plan = Plan {},
}
  claim @curves.size == @plan.guides.size and @places.points.size == @plan.landmarks.size
  claim every point in 0..@plan.landmarks.size { is_found_by(@plan.landmarks, point, @curves.size) }
  claim every id, guide in @plan.guides {
    guide.step_start <= id and has_ways(@plan.landmarks, guide)
  }

// Whether a point is known once this many guides are drawn.
spec fn is_found_by(landmarks: [Landmark], point: Int, count: Int) -> Bool {
  0 <= point < landmarks.size
    and (landmarks[point].is_given
      or (landmarks[point].crossings.first() is some(crossing)
        and crossing.first < count
        and crossing.second < count))
}

spec fn has_ways(landmarks: [Landmark], guide: Guide) -> Bool {
  guide.ways.size > 0 and every way in guide.ways {
    is_found_by(landmarks, way.from, guide.step_start)
      and is_found_by(landmarks, way.to, guide.step_start)
  }
}

// This is what trimming needs in order to leave a plan that can be drawn.
pub proof fn can_be_drawn_whole(figure: Figure) {
  claim is_all_drawable(figure.plan, List.filled(figure.plan.guides.size, true))
}

fn Figure.blank(symmetry: Symmetry) -> Figure {
  var figure = Figure { symmetry }
  for point in [origin, first_point] {
    _ = figure.places.add(point)
    figure.plan.landmarks.push(Landmark { is_given: true })
  }

  figure
}

// A figure whose first circle is divided into as many equal parts as the symmetry has.
pub fn Figure.new(symmetry: Symmetry) -> Figure {
  claim result.symmetry == symmetry

  var figure = Figure.blank(symmetry)
  for curves in opening_steps(symmetry) {
    if not figure.draw(curves) { panic("each step of an opening can be drawn") }
  }

  figure
}

// Whole families need points all around the circle, so these steps draw parts of families.
fn opening_steps(symmetry: Symmetry) -> List<List<Curve>> {
  opposite = -first_point
  quarter = first_point.perpendicular()
  var steps: List<List<Curve>> = [
    [circle_through(origin, first_point)],
    [line_through(origin, first_point)],
  ]

  if symmetry == 6 {
    steps.push([circle_through(first_point, origin), circle_through(opposite, origin)])
    return steps
  }

  steps.push([circle_through(first_point, opposite), circle_through(opposite, first_point)])
  steps.push([line_through(origin, quarter)])
  if symmetry == 12 {
    steps.push(family_of(circle_through(first_point, origin), 4))
  }

  steps
}

pub fn Figure.find_guide(self, curve: Curve) -> Size? {
  @curves.find_where(drawn => drawn.coincides_with(curve))
}

// Draws those of the curves that are new, as one step. Returns false, and changes nothing, if none
// is new or one of them can't be drawn from the points found so far.
pub fn Figure.draw(edit self, curves: [Curve]) -> Bool {
  new_curves = curves.filter(curve => @find_guide(curve) is none)
  guides = new_curves.map(curve => Guide { step_start: @curves.size, ways: @ways_to_draw(curve) })
  if guides.is_empty() or guides.any(guide => guide.ways.is_empty()) { return false }

  @plan.guides.append(guides)
  for curve in new_curves {
    add_curve(edit @curves, edit @places, edit @plan.landmarks, curve)
  }

  true
}

// Lists the ways that use the oldest points first.
fn Figure.ways_to_draw(self, curve: Curve) -> List<Way> {
  claim every way in result {
    way.from < @places.points.size and way.to < @places.points.size
  }

  points = @places.points
  var on_curve = List<Size>(), ways = List<Way>()
  for id, point in points {
    if curve.passes_through(point) { on_curve.push(id) }
  }

  match curve {
    :circle(center, _) => {
      from = @places.find(center) else return []
      for to in on_curve { ways.push(Way { from, to }) }
    }
    :line(_, _) => for index, to in on_curve {
      for from in on_curve[..index] {
        if distance(points[from], points[to]) >= min_line_span { ways.push(Way { from, to }) }
      }
    }
  }

  ways
}

// Shallow crossings are never recorded, so that nothing can be drawn from one.
fn add_curve(
  edit curves: List<Curve>,
  edit places: PointSet,
  edit landmarks: List<Landmark>,
  curve: Curve,
) {
  proved require places.points.size == landmarks.size
  proved require every point in 0..landmarks.size { is_found_by(landmarks, point, curves.size) }

  claim curves.size == (old curves).size + 1 and places.points.size == landmarks.size
  claim every point in 0..landmarks.size { is_found_by(landmarks, point, curves.size) }
  claim only_adds_to(old landmarks, landmarks)

  for other_id, other in curves {
    invariant every known in 0..landmarks.size { is_found_by(landmarks, known, curves.size + 1) }

    for point in intersections(curve, other) {
      if point.length() > max_reach or not cross_firmly(curve, other, point) { continue }
      id = places.add(point)
      if id == landmarks.size { landmarks.push(Landmark {}) }
      landmarks[id].crossings.push(Crossing { first: other_id, second: curves.size })
    }
  }

  curves.push(curve)
}

spec fn only_adds_to(before: [Landmark], after: [Landmark]) -> Bool {
  before.size <= after.size and every point, landmark in before {
    if landmark.is_given {
      after[point].is_given
    } else {
      after[point].crossings.first() == landmark.crossings.first()
    }
  }
}

// The families that are completely drawn, each as its guides' numbers.
pub fn Figure.families(self) -> List<List<Size>> {
  var families = List<List<Size>>(), seen = Set<Size>()
  for id, curve in @curves {
    if seen.has(id) { continue }
    members = family_of(curve, @symmetry)
    drawn = members.filter_map(member => @find_guide(member))
    seen.extend(drawn)
    if drawn.size == members.size { families.push(drawn) }
  }

  families
}
