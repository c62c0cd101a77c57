import vectors { vec2 }
import ./geometry { origin, unit_at }
import ./petals { Petal }
import ./samples { Layers, daisy, disc, slice }

// Rings of one petal each. Only their petals matter here.
fn rings_of(petals: [Petal]) -> List<Ring> {
  sample = daisy().rings[0]
  petals.map(petal => Ring { ..sample, petals: [petal] })
}

test "the daisy's petals show beside its plate" { expect sharing_edges(daisy().rings) == [(0, 1)] }

test "discs that only touch share no edge" {
  rings = rings_of([
    disc(origin, 2.0),
    disc(vec2(-1.0, 0.0), 1.0),
    disc(vec2(1.0, 0.0), 1.0),
    disc(vec2(0.5, 0.0), 0.5),
  ])
  expect sharing_edges(rings).sorted() == [(0, 1), (0, 2), (2, 3)]
}

test "a sliver counts if it's thinner than the ink for long enough" {
  // At 0.1 from where they touch, these discs are about 0.01 apart.
  rings = rings_of([disc(origin, 3.0), disc(vec2(-1.0, 0.0), 1.0), disc(vec2(1.0, 0.0), 1.0)])
  expect parted_by_slivers(rings, 0.011, 0.1).has((1, 2))
  expect not parted_by_slivers(rings, 0.009, 0.1).has((1, 2))
}

type Slices = List<Layers> where 1 <= it.size <= 11

// Each slice of a plate has a pile of ever shorter petals. That's a grid, whose cells are easy to
// compare with those next to them.
test "on a grid of petals, those in neighboring cells share an edge" (slices: Slices) {
  var petals: List<Petal> = [disc(origin, 4.0)], grid = List.filled(12, [Size(0); 4])
  for at, layers in slices {
    for layer in 0..layers {
      for band in layer..4 { grid[at][band] = petals.size }
      petals.push(slice(at, 12, F64(4 - layer)))
    }
  }

  var expected = List<Pair>()
  for at, bands in grid {
    for band, own in bands {
      for other in [grid[(at + 1) % 12][band], bands[min(band + 1, 3)]] {
        if own != other { expected.push_unique((min(own, other), max(own, other))) }
      }
    }
  }

  expect sharing_edges(rings_of(petals)).sorted() == expected.sorted()
}
