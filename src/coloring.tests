import ./samples { daisy }

test "a ring never has the color of the ring beneath it" (palette: Palette) {
  // The same ring, again and again, lies on its previous copy.
  colors = first_colors(List.filled(9, daisy().rings[1]), palette)
  for at in 1..colors.size { expect colors[at] != colors[at - 1] }
}

// Every pair of the plate and the first `count` rings.
fn all_pairs(count: Size) -> List<Pair> {
  List
    .filled_by(count + 1, b => List.filled_by(b, a => (Size(a), Size(b))))
    .flat_map(pairs => pairs)
}

test "the palette gains a color only if five can't keep neighbors apart" (palette: Palette) {
  five = palette.petals.map(color => "{color}")
  first: List<Text> = [palette.plate] + List.filled(7, five[0])
  expect Set.of(without_clashes(first, palette, all_pairs(5), all_pairs(7)))
    == Set.of(five + [palette.plate])
  expect Set.of(without_clashes(first, palette, all_pairs(6), [])).size == 7
}

test "a clash of colors changes only what it has to, and a near miss alone changes nothing" {
  first: List<Text> = ["#1d3461", "#f2c14e", "#5aa9b8", "#f2c14e", "#5aa9b8"]
  expect without_clashes(first, :lapis, [(1, 2)], [(2, 4)]) == first
  expect without_clashes(first, :lapis, [(1, 3)], []) == first[..3] + ["#fbf3df", "#5aa9b8"]
  expect without_clashes(first, :lapis, [(1, 3)], [(2, 4)]) == first[..3] + ["#fbf3df", "#d9603b"]
}
