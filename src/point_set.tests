import vectors { vec2 }

test "points that differ by rounding merge, even across a cell's border" {
  at = each(0.0, cell_width / 2.0, -cell_width / 2.0, 1.0)
  var set = PointSet.new()
  expect set.add(vec2(at - 1e-12, at + 1e-12)) == 0
  expect set.add(vec2(at + 1e-12, at - 1e-12)) == 0
  expect set.points.size == 1
}

test "close but distinct points stay apart" {
  var set = PointSet.new()
  expect set.add(vec2(0.0, 0.0)) == 0 and set.add(vec2(1e-7, 0.0)) == 1
  expect set.find(vec2(1e-7, 0.0)) == 1 and set.find(vec2(0.0, 1e-7)) is none
}
