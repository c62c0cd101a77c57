// A small lesson that's known by heart, for other modules' tests.
import ./drawing { Drawing }
import ./figure { Figure, first_point }
import ./geometry { Point, circle_through, line_through, origin }
import ./lesson { Lesson, Stroke, trace_steps }
import ./pencil { needed_pieces }
import ./rings { find_rings }
import ./symmetry { family_of }

// Six lenses in a disc. The figure also has two families that they don't need.
pub fn daisy() -> Lesson {
  var figure = Figure.new(6)
  expect figure.draw(family_of(circle_through(first_point, -first_point), 6))
  expect figure.draw(family_of(circle_through(first_point, origin), 6))
  expect figure.draw([:circle(origin, 3.0.sqrt())])
  rings = find_rings(figure).filter(ring => {
    edges = ring.petals[0].edges
    ring.outer_radius.is_near(1.0, 1e-6)
      and edges.size <= 2
      and edges.all(edge => edge.curve is :circle(_, radius) and radius.is_near(1.0, 1e-6))
  })

  expect rings.map(ring => ring.petals.size) == [1, 6]
  Lesson { symmetry: 6, steps: trace_steps(figure, rings), rings }
}

pub fn ruled(from: Point, to: Point) -> Stroke {
  Stroke { curve: line_through(from, to), from, to }
}

pub fn swung(from: Point, to: Point) -> Stroke {
  Stroke { curve: circle_through(from, to), from, to }
}

pub fn with_arcs(take drawing: Drawing) -> Drawing {
  drawing.pencil = :pieces(needed_pieces(drawing))
  drawing
}
