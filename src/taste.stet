// What makes an ornament handsome. These weights were set by eye, and no rule depends on them.
import ./geometry { Point, coincide, distance, origin, unit_at }
import ./petals { Petal }
import ./rings { Ring, width_of }
import ./symmetry { Symmetry, is_on_mirror, wedge_angle }

// A plate is the medallion that all other rings lie on.
pub fn is_fit_for_plate(ring: Ring) -> Bool {
  ring.is_medallion()
    and ring.outer_radius > 0.99
    and ring.inner_radius > 0.62 * ring.outer_radius
    and (rim_of(ring) != :pointed or has_sharp_corner(ring.petals[0]))
}

// A rim with only blunt points looks like a badly drawn circle.
fn has_sharp_corner(petal: Petal) -> Bool {
  any at, edge in petal.edges {
    next = petal.edges[(at + 1) % petal.edges.size]
    arriving = (edge.last_point() - edge.point_at(0.99)).normalize_or_zero()
    leaving = (next.point_at(0.01) - next.first_point()).normalize_or_zero()
    arriving.dot(leaving) < 55.0.to_radians().cos()
  }
}

pub type Rim = round | lobed | pointed

pub fn rim_of(plate: Ring) -> Rim {
  edges = plate.petals[0].edges
  if edges.size == 1 { return :round }
  has_points = edges.any(edge => edge.first_point().length().is_near(plate.outer_radius, 1e-6))
  if has_points { :pointed } else { :lobed }
}

// How much a ring looks like petals, from 0 to about 1, on a plate of this radius.
pub fn grace(ring: Ring, symmetry: Symmetry, radius: F64) -> F64 {
  petal = ring.petals[0]
  width = width_of(petal) / radius
  if width < 0.03 { return 0.0 }
  if ring.is_medallion() {
    return if ring.outer_radius < 0.75 * radius { 0.5 } else { 0.0 }
  }

  shape = match petal.edges.size {
    1 => 0.5
    2 => 1.0
    3 | 4 => 0.8
    else => 0.5
  }

  straight_count = petal.edges.count(edge => edge.curve is :line(_, _))
  curviness = 1.0 - 0.4 * F64(straight_count) / F64(petal.edges.size)
  reach = (ring.outer_radius - ring.inner_radius) / petal.perimeter()
  upright = min(reach / 0.36, 1.0).powi(2)
  balance = if is_on_mirror(petal.middle(), symmetry) { 1.0 } else { 0.5 }
  pointed = if has_tip(petal, ring.outer_radius) { 1.0 } else { 0.75 }
  shape * curviness * upright * balance * pointed * min(width / 0.06, 1.0)
}

// Whether the petal ends in a single corner.
fn has_tip(petal: Petal, outer_radius: F64) -> Bool {
  petal.edges.count(edge => edge.first_point().length().is_near(outer_radius, 1e-6)) == 1
}

// Rings look deliberate if they touch, and careless if they float or only just miss each other.
pub fn fit(ring: Ring, others: [Ring], radius: F64) -> F64 {
  if ring.is_medallion() { return 1.0 }
  var merit = 0.6
  for edge in ring.petals[0].edges {
    corner_gap = gap_at(edge.first_point(), others)
    if is_near_miss(corner_gap, radius)
        or is_near_miss(gap_at(edge.point_at(0.5), others), radius) {
      return 0.2
    }

    if corner_gap < touching or coincide(edge.first_point(), origin) {
      merit = min(merit + 0.25, 1.1)
    }
  }

  merit
}

const touching = 1e-6

fn is_near_miss(gap: F64, radius: F64) -> Bool { touching <= gap < 0.03 * radius }

fn gap_at(point: Point, rings: [Ring]) -> F64 {
  rings.map(ring => ring.distance_to(point)).min_by(gap => gap) else F64.infinity()
}

// Points spread over one wedge of a plate, at which to measure how bare it is.
pub fn probes(plate: Ring, symmetry: Symmetry) -> List<Point> {
  reach = (plate.inner_radius + plate.outer_radius) / 2.0
  var points = List<Point>()
  for band in 0..16 {
    count = 1 + 2 * band / symmetry
    for at in 0..count {
      angle = wedge_angle(symmetry) * (F64(at) + 0.5) / F64(count)
      points.push(unit_at(angle) * (reach * (F64(band) + 0.5) / 16.0))
    }
  }

  points
}

// How bare each probe would be with this ring alone: 0 on its outline, and 1 far from it.
pub fn bareness(ring: Ring, points: [Point], radius: F64) -> List<F64> {
  points.map(probe => {
    var nearest = F64.infinity()
    for sample in ring.outline { nearest = min(nearest, distance(probe, sample)) }
    min(nearest / (0.22 * radius), 1.0)
  })
}
