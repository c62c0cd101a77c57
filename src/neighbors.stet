// Finds which rings show side by side, once all are painted. Unlike `Ring.seems_to_border`, this
// finds a shared edge however short it is, and leaves out one that's painted over.
import ./geometry { Point }
import ./overlap { encloses, joins_along }
import ./petals { Edge }
import ./rings { Ring }

// Two different rings, by their places in the order of painting.
pub type Pair = (Size, Size)

// This far off an edge, a point is clear of rounding, and has passed no other outline.
const hair = 1e-8

// Joins that are nearer than this are one point.
const min_stretch = 1e-6

// The rings that show on the two sides of some stretch of an edge.
pub fn sharing_edges(rings: [Ring]) -> List<Pair> {
  var pairs = List<Pair>()
  for (edge, joins) in joined_edges(rings) {
    for at in 1..joins.size {
      if (joins[at] - joins[at - 1]) * edge.length() < min_stretch { continue }
      middle = (joins[at - 1] + joins[at]) / 2.0
      if pair_across(edge, middle, hair, rings) is some(pair) { pairs.push_unique(pair) }
    }
  }

  pairs
}

// The rings that run within `width` of each other for `length`, from where their outlines join.
// Ink of that width hides the sliver between them, so they seem to share an edge.
pub fn parted_by_slivers(rings: [Ring], width: F64, length: F64) -> List<Pair> {
  var pairs = List<Pair>()
  for (edge, joins) in joined_edges(rings) {
    share = length / edge.length()
    for join in joins {
      for end in [join - share, join + share].filter(end => 0.0 <= end <= 1.0) {
        for across in [width, -width] {
          pair = pair_across(edge, end, across, rings) else continue
          if pair_across(edge, (join + end) / 2.0, across, rings) == pair {
            pairs.push_unique(pair)
          }
        }
      }
    }
  }

  pairs
}

// No outlines cross, so what shows beside an edge only changes where another joins it. The rings
// are symmetrical, so one petal stands for each.
fn joined_edges(rings: [Ring]) -> List<(Edge, List<F64>)> {
  petals = rings.flat_map(ring => ring.petals)
  rings.flat_map(ring => ring.petals[0].edges.map(edge => (edge, joins_along(edge, petals))))
}

// What shows just on one side of the edge, and `across` from it on the other.
fn pair_across(edge: Edge, fraction: F64, across: F64, rings: [Ring]) -> Pair? {
  point = edge.point_at(fraction)
  normal = edge.curve.tangent_at(point).perpendicular()
  near = try uppermost(point - normal * hair.copysign(across), rings)
  far = try uppermost(point + normal * across, rings)
  if near == far { none } else { (min(near, far), max(near, far)) }
}

fn uppermost(point: Point, rings: [Ring]) -> Size? {
  rings.find_last_where(ring => ring.petals.any(petal => encloses(petal, point)))
}
