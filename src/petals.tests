import math { pi }
import vectors { vec2 }
import ./geometry { circle_through, coincide, line_through, origin }
import ./symmetry { family_of, motions }

fn is_closed(petal: Petal) -> Bool {
  count = petal.edges.size
  every at in 0..count {
    coincide(petal.edges[at].last_point(), petal.edges[(at + 1) % count].first_point())
  }
}

fn count_with_area(petals: [Petal], area: F64) -> Int {
  petals.count(petal => petal.area().is_near(area, 1e-9))
}

test "six circles through the center make six lenses, six fans and a silhouette" {
  petals = find_petals(family_of(circle_through(vec2(1.0, 0.0), origin), 6))
  lens_area = pi / 3.0 - 0.75.sqrt()
  expect count_with_area(petals, lens_area) == 6
  expect petals.count(petal => petal.edges.size == 2) == 6
  expect count_with_area(petals, 2.0 * pi + 3.0 * 3.0.sqrt()) == 1
  expect petals.size == 19 and petals.all(is_closed)
}

test "circles that touch at the center are told apart by how they bend" {
  petals = find_petals(family_of(circle_through(vec2(1.0, 0.0), origin), 4))
  expect count_with_area(petals, pi / 2.0 - 1.0) == 4
  expect count_with_area(petals, 2.0) == 4
  expect petals.size == 9 and petals.all(is_closed)
}

test "a circle that's only touched stays one edge" {
  petals = find_petals(family_of(:circle(vec2(1.0, 0.0), 0.5), 6))
  expect count_with_area(petals, pi / 4.0) == 6
  expect petals.count(petal => petal.edges.size == 1) == 6
}

test "lines enclose a square, but lines that only cross enclose nothing" {
  square = family_of(line_through(vec2(1.0, 0.0), vec2(1.0, 1.0)), 4)
  expect count_with_area(find_petals(square), 4.0) > 0
  expect find_petals(square[..3]).is_empty()
  expect find_petals(family_of(line_through(origin, vec2(1.0, 0.0)), 12)).is_empty()
}

test "the cells of overlapping circles exactly fill their silhouette" (x: u8, y: u8) {
  center = vec2(F64(x) + 1.0, F64(y)) / 200.0
  petals = find_petals(family_of(:circle(center, center.length() * 1.25), 6))
  areas = petals.map(petal => petal.area()).sorted_by(area => -area)
  expect areas[0].is_near(areas[1..].sum(), 1e-7) and petals.all(is_closed)
}

test "a turned or mirrored petal is closed, and has the same area" {
  curves = family_of(circle_through(vec2(1.0, 0.0), origin), 4)
    + family_of(line_through(origin, vec2(1.0, 1.0)), 4)
  motion = motions(4)[each(0..8)]
  for petal in find_petals(curves) {
    image = petal.moved(motion)
    expect is_closed(image) and image.area().is_near(petal.area(), 1e-9)
    expect coincide(image.middle(), motion.move_point(petal.middle()))
  }
}
