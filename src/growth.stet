// Invents families of guides through the points that a figure already has.
import random { Rng }
import ./figure { Figure, min_line_span, max_reach }
import ./geometry { Curve, Point, circle_through, distance, line_through, origin }
import ./symmetry { family_of, is_on_mirror }

// The radii that are worth trying. These aren't the compass's limits, since the search doesn't know
// the paper. But OA is at least 43 mm on A4, so no circle is too small to draw there.
const min_tried_radius = 0.15
const max_tried_radius = max_reach

// Guides that run closer than this all the way would be taken for each other.
pub const min_guide_gap = 0.1

const tries_per_family = 60

// Adds a step with a new family, unless none of the ones that it tries is fit to draw.
pub fn add_family(edit figure: Figure, edit rng: Rng) {
  for _ in 0..tries_per_family {
    curve = propose_curve(figure, edit rng) else continue
    family = family_of(curve, figure.symmetry)
    if not is_legible(curve, family) or not is_legible(curve, figure.curves) { continue }
    if figure.draw(family) { return }
  }
}

// `add_family` lets one member stand for its family, so another may still run beside a guide of the
// opening, whose families aren't whole.
pub fn are_legible(guides: [Curve]) -> Bool { guides.all(guide => is_legible(guide, guides)) }

fn is_legible(curve: Curve, others: [Curve]) -> Bool {
  others.all(other => curve.coincides_with(other) or curve.gap_to(other) >= min_guide_gap)
}

fn propose_curve(figure: Figure, edit rng: Rng) -> Curve? {
  from = pick_point(figure, edit rng)
  to = pick_point(figure, edit rng)
  kind = rng.float()
  if kind < 0.15 {
    return if distance(from, to) >= min_line_span { line_through(from, to) } else { none }
  }

  center = if kind < 0.25 { origin } else { from }
  radius = distance(center, to)
  if min_tried_radius <= radius <= max_tried_radius { circle_through(center, to) } else { none }
}

// Favors old points, points on mirrors and points where many guides meet. Guides that share such
// points make petals that meet tip to tip, and need few helpers.
fn pick_point(figure: Figure, edit rng: Rng) -> Point {
  points = figure.places.points
  var best = origin, best_merit = 0.0
  for _ in 0..3 {
    id = F64(points.size + 1).pow(rng.float()).to_int_clamped(1, points.size) - 1
    mirror_merit = if is_on_mirror(points[id], figure.symmetry) { 4.0 } else { 1.0 }
    crossing_count = figure.plan.landmarks[id].crossings.size
    merit = mirror_merit * F64(min(crossing_count, 3) + 1) * rng.float()
    if merit > best_merit {
      best = points[id]
      best_merit = merit
    }
  }

  best
}
