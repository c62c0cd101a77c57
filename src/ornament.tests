import ./samples { daisy }

test "the daisy is painted as a plate and six petals of one color" {
  source = picture(daisy(), :lapis).into_text()
  expect source.count("<path") == 7
  expect source.count("fill=\"#1d3461\"") == 1 and source.count("fill=\"#f2c14e\"") == 6
}

test "a ring never has the color of the ring beneath it" (palette: Palette) {
  // The same ring, again and again, lies on its previous copy.
  colors = colors_of(List.filled(9, daisy().rings[1]), palette)
  for at in 1..colors.size { expect colors[at] != colors[at - 1] }
}
