import ./geometry { coincide }

test "a family's size depends on where its curves lie" (symmetry: Symmetry) {
  expect family_of(:circle(origin, 1.0), symmetry).size == 1
  expect family_of(:line(origin, vec2(1.0, 0.0)), symmetry).size == symmetry / 2
  expect family_of(:circle(vec2(1.0, 0.0), 1.0), symmetry).size == symmetry
  expect family_of(:circle(vec2(1.0, 0.1), 1.0), symmetry).size == symmetry * 2
}

test "mirrors run through the divisions and halfway between them" (symmetry: Symmetry) {
  division = tau / F64(symmetry)
  expect is_on_mirror(origin, symmetry)
  expect is_on_mirror(unit_at(division * each(0.0, 0.5, 3.0, -1.5)), symmetry)
  expect not is_on_mirror(unit_at(division * 0.4), symmetry)
}

test "all of a point's images fold to one" (symmetry: Symmetry) {
  point = vec2(1.5, 0.2)
  for motion in motions(symmetry) {
    expect coincide(fold_into_wedge(motion.move_point(point), symmetry), point)
  }
}
