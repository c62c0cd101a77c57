// The area that a ring of petals covers, sampled along rays through one wedge of the rosette.
import ./figure { max_reach }
import ./geometry { Curve, Point, intersections, origin, unit_at }
import ./petals { Petal }
import ./symmetry { Symmetry, motions, wedge_angle }

const rays_per_half_turn = 384
const words_per_ray = 4
const cells_per_ray = words_per_ray * 64

// One bit for each cell, ray after ray, from the center outward.
pub type Footprint { words: List<u64> }

// The footprint of a petal together with all its images.
pub fn Footprint.new(petal: Petal, symmetry: Symmetry) -> Footprint {
  ray_count = rays_per_half_turn / symmetry
  all_motions = motions(symmetry)
  var words = List<u64>()
  for ray in 0..ray_count {
    // The outer rays hug the mirrors, where the tips are, without running through a corner.
    direction = unit_at(wedge_angle(symmetry) * (F64(ray) + 0.01) / (F64(ray_count) - 0.98))
    var covered = [u64(0); words_per_ray]
    for motion in all_motions {
      for at, word in cells_inside(petal, motion.move_point(direction)) { covered[at] |= word }
    }

    words.extend(covered)
  }

  Footprint { words }
}

// A cell is inside if the ray crosses the outline an odd number of times beyond it.
fn cells_inside(petal: Petal, direction: Point) -> [u64; words_per_ray] {
  var cells = [u64(0); words_per_ray]
  for edge in petal.edges {
    for point in intersections(edge.curve, Curve.line(origin, direction)) {
      nearer =
        (point.dot(direction) / max_reach * F64(cells_per_ray)).to_int_clamped(0, cells_per_ray)
      if nearer == 0 or not edge.spans(point) { continue }
      for at in 0..nearer / 64 { cells[at] = ~cells[at] }
      if nearer % 64 > 0 { cells[nearer / 64] ^= (u64(1) << (nearer % 64)) - 1 }
    }
  }

  cells
}

pub fn Footprint.is_apart_from(self, other: Footprint) -> Bool {
  every at, word in @words { (word & other.words[at]) == 0 }
}

pub fn Footprint.is_within(self, other: Footprint) -> Bool {
  every at, word in @words { (word & ~other.words[at]) == 0 }
}
