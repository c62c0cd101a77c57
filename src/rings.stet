// Gathers a figure's petals into rings, which are what an ornament is composed of.
import ./figure { Figure, max_reach }
import ./footprint { Footprint }
import ./geometry { Point, coincide, origin, tolerance }
import ./petals { Petal, find_petals }
import ./point_set { PointSet }
import ./symmetry { Symmetry, fold_into_wedge, motions }

// A petal and all its images. If the petal surrounds the center, it's alone, and is a medallion.
pub data Ring {
  petals: List<Petal>,
  inner_radius: F64,  // Both radii are sampled, and only good enough to judge looks by.
  outer_radius: F64,
  outline: List<Point>,  // Samples of the outline, folded into the first wedge.
  footprint: Footprint,
}

const sample_spacing = 0.03

// Anything narrower, shorter or more angular is a scrap between guides, and not a petal.
const min_width = 0.04
const min_edge_length = 0.08
const max_edges = 6

pub fn Ring.new(petal: Petal, symmetry: Symmetry) -> Ring {
  var petals = List<Petal>(), middles = PointSet.new()
  for motion in motions(symmetry) {
    if middles.add(motion.move_point(petal.middle())) == petals.size {
      petals.push(petal.moved(motion))
    }
  }

  var outline = PointSet.new(), inner_radius = F64.infinity(), outer_radius = 0.0
  for sample in petal.samples(sample_spacing) {
    _ = outline.add(fold_into_wedge(sample, symmetry))
    inner_radius = min(inner_radius, sample.length())
    outer_radius = max(outer_radius, sample.length())
  }

  footprint = Footprint.new(petal, symmetry)
  Ring { petals, inner_radius, outer_radius, outline: outline.points, footprint }
}

pub fn Ring.is_medallion(self) -> Bool { @petals.size == 1 }

pub fn Ring.area(self) -> F64 { @petals[0].area() * F64(@petals.size) }

// The distance to the nearest outline.
pub fn Ring.distance_to(self, point: Point) -> F64 {
  var nearest = F64.infinity()
  for petal in @petals {
    for edge in petal.edges {
      // The distance to the whole curve is much cheaper, and rules out most edges.
      if edge.curve.distance_to(point) < nearest { nearest = min(nearest, edge.distance_to(point)) }
    }
  }

  nearest
}

// Whether the rings share a good part of an edge, going by three samples of each. This is the guess
// that the first colors are chosen by, so it has to stay as it is. neighbors.stet has the true
// answer.
pub fn Ring.seems_to_border(self, other: Ring) -> Bool {
  @petals[0].edges.any(edge => {
    [0.1, 0.45, 0.9].any(fraction => other.distance_to(edge.point_at(fraction)) < tolerance)
  })
}

// About two thirds of the width of a slender petal, and the radius of a round one.
pub fn width_of(petal: Petal) -> F64 { 2.0 * petal.area() / petal.perimeter() }

fn is_worth_inking(petal: Petal, symmetry: Symmetry) -> Bool {
  edge_limit = if coincide(petal.middle(), origin) { 2 * symmetry } else { max_edges }
  petal.edges.size <= edge_limit
    and width_of(petal) >= min_width
    and petal.edges.all(edge => edge.length() >= min_edge_length)
    and petal.reach() < max_reach
}

// Returns the rings that one family or two enclose. Other guides may run across those petals, since
// they're rubbed out in the end.
pub fn find_rings(figure: Figure) -> List<Ring> {
  families = figure.families().map(family => family.map(id => figure.curves[id]))
  var rings = List<Ring>()
  for index, family in families {
    add_rings(edit rings, find_petals(family), figure.symmetry)
    for other in families[..index] {
      add_rings(edit rings, find_petals(other + copy family), figure.symmetry)
    }
  }

  rings
}

fn add_rings(edit rings: List<Ring>, petals: [Petal], symmetry: Symmetry) {
  for petal in petals {
    middle = petal.middle()
    if not coincide(middle, fold_into_wedge(middle, symmetry)) { continue }
    if not is_worth_inking(petal, symmetry) { continue }
    area = petal.area()
    is_known = rings.any(ring => {
      ring.petals[0].edges.size == petal.edges.size
        and ring.petals[0].area().is_near(area, 1e-9)
        and coincide(ring.petals[0].middle(), middle)
    })

    if not is_known { rings.push(Ring.new(petal, symmetry)) }
  }
}
