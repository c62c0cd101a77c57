// The turns and reflections that leave a rosette unchanged. The x axis is one of its mirrors.
import math { pi, tau }
import vectors { vec2 }
import ./geometry { Curve, Point, angle_of, origin, tolerance, unit_at }

pub type Symmetry = Int where it == 4 or it == 6 or it == 12, "has to be 4, 6 or 12"

// A reflection in the x axis, if `is_mirrored`, and then a turn about the origin.
pub data Motion { turn: Point, is_mirrored: Bool }

pub fn motions(symmetry: Symmetry) -> List<Motion> {
  var all = List<Motion>()
  for is_mirrored in [false, true] {
    for index in 0..symmetry {
      all.push(Motion { turn: unit_at(tau * F64(index) / F64(symmetry)), is_mirrored })
    }
  }

  all
}

pub fn Motion.move_point(self, point: Point) -> Point {
  vec2(point.x, if @is_mirrored { -point.y } else { point.y }).rotate(@turn)
}

pub fn Motion.move_curve(self, curve: Curve) -> Curve {
  match curve {
    :circle(center, radius) => :circle(@move_point(center), radius)
    :line(anchor, direction) => :line(@move_point(anchor), @move_point(direction))
  }
}

// The curve and all its images, each once.
pub fn family_of(curve: Curve, symmetry: Symmetry) -> List<Curve> {
  var family = List<Curve>()
  for motion in motions(symmetry) {
    image = motion.move_curve(curve)
    if not family.any(member => member.coincides_with(image)) { family.push(image) }
  }

  family
}

// The angle between neighboring mirrors. One such wedge decides the whole rosette.
pub fn wedge_angle(symmetry: Symmetry) -> F64 { pi / F64(symmetry) }

pub fn is_on_mirror(point: Point, symmetry: Symmetry) -> Bool {
  wedge = wedge_angle(symmetry)
  mirror = Curve.line(origin, unit_at((angle_of(point) / wedge).round() * wedge))
  mirror.distance_to(point) < tolerance
}

// The image of a point that lies in the first wedge, just above the x axis.
pub fn fold_into_wedge(point: Point, symmetry: Symmetry) -> Point {
  wedge = wedge_angle(symmetry)
  unit_at(wedge - (angle_of(point).floor_mod(2.0 * wedge) - wedge).abs()) * point.length()
}
