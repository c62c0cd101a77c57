import ./samples { daisy }

test "the daisy is painted as a plate and six petals of one color" {
  source = picture(daisy(), :lapis).into_text()
  expect source.count("<path") == 7
  expect source.count("fill=\"#1d3461\"") == 1 and source.count("fill=\"#f2c14e\"") == 6
}
