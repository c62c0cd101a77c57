import ./geometry { line_through, origin }

const view = View { scale: 100.0 }

test "A is above O, and numbers are short" {
  expect view.coordinates(vec2(1.0, 0.0)) == "0 -100"
  expect view.coordinates(vec2(1e-12, 1.0 / 3.0)) == "-33.333 0"
}

test "a half disc is two quarter arcs and a line, in either direction" {
  circle = Edge { curve: :circle(origin, 1.0), start: 0.0, end: tau / 2.0 }
  line = Edge { curve: line_through(origin, vec2(1.0, 0.0)), start: -1.0, end: 1.0 }
  expect view.path_of(Petal { edges: [circle, line] })
    == "M0 -100A100 100 0 0 0 -100 0A100 100 0 0 0 0 100L0 -100Z"
  expect view.path_of(Petal { edges: [Edge { ..circle, end: -tau / 2.0 }, line] })
    == "M0 -100A100 100 0 0 1 100 0A100 100 0 0 1 0 100L0 -100Z"
}
