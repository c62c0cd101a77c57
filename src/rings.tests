import ./figure { first_point }
import ./geometry { circle_through }
import ./symmetry { family_of }

fn flower_rings() -> List<Ring> {
  var figure = Figure.new(6)
  expect figure.draw(family_of(circle_through(first_point, origin), 6))
  find_rings(figure)
}

fn ring_between(rings: [Ring], inner: F64, outer: F64, count: Int) -> Ring {
  rings.first_where(ring => {
    ring.petals.size == count
      and ring.inner_radius.is_near(inner, 0.01)
      and ring.outer_radius.is_near(outer, 0.01)
  }) else panic("no such ring")
}

test "the six-petal flower has each of its rings once" {
  rings = flower_rings()

  // The disc and the silhouette, and then the lenses, the fans, the crescents, and the two parts
  // that the first circle cuts a fan into.
  expect rings.count(ring => ring.is_medallion()) == 2
  expect rings.count(ring => ring.petals.size == 6) == 5
  expect rings.size == 7
}

test "footprints tell rings that are apart, nested and crossing" {
  rings = flower_rings()
  disc = ring_between(rings, 1.0, 1.0, 1).footprint
  lenses = ring_between(rings, 0.0, 1.0, 6).footprint
  fans = ring_between(rings, 0.0, 3.0.sqrt(), 6).footprint
  expect lenses.is_within(disc) and not disc.is_within(lenses) and not lenses.is_apart_from(disc)

  // These share edges.
  expect lenses.is_apart_from(fans)
  expect not fans.is_within(disc) and not fans.is_apart_from(disc)
}

test "lenses border the fans between them, but only touch the disc's rim" {
  rings = flower_rings()
  lenses = ring_between(rings, 0.0, 1.0, 6)
  expect lenses.seems_to_border(ring_between(rings, 0.0, 3.0.sqrt(), 6))
  expect not lenses.seems_to_border(ring_between(rings, 1.0, 1.0, 1))
}
