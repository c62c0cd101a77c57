// Lessons and shapes for other modules' tests.
import math { tau }
import ./drawing { Drawing }
import ./figure { Figure, first_point }
import ./geometry { Curve, Point, circle_through, line_through, origin, unit_at }
import ./invention { invent, least_budget }
import ./lesson { Lesson, Stroke, trace_steps }
import ./pencil { needed_pieces }
import ./petals { Edge, Petal, find_petals }
import ./rings { Ring, find_rings }
import ./symmetry { Symmetry, family_of }

// Six lenses in a disc. The figure also has two families that they don't need.
pub fn daisy() -> Lesson {
  var figure = Figure.new(6)
  expect figure.draw(family_of(circle_through(first_point, -first_point), 6))
  expect figure.draw(family_of(circle_through(first_point, origin), 6))
  expect figure.draw([:circle(origin, 3.0.sqrt())])
  rings = find_rings(figure).filter(ring => {
    edges = ring.petals[0].edges
    ring.outer_radius.is_near(1.0, 1e-6)
      and edges.size <= 2
      and edges.all(edge => edge.curve is :circle(_, radius) and radius.is_near(1.0, 1e-6))
  })

  expect rings.map(ring => ring.petals.size) == [1, 6]
  Lesson { symmetry: 6, steps: trace_steps(figure, rings), rings }
}

// How many steps a budget has beyond the least. This is enough for the longest lesson.
pub type Slack = Int where 0 <= it <= 12

// A lesson from a search of just one figure, which is quick enough to try on generated inputs.
pub fn quick_lesson(symmetry: Symmetry, slack: Slack, seed: Int) -> Lesson {
  invent(symmetry, least_budget(symmetry) + slack, seed, attempts: 1)
}

pub fn with_arcs(take drawing: Drawing) -> Drawing {
  drawing.pencil = :pieces(needed_pieces(drawing))
  drawing
}

pub fn ruled(from: Point, to: Point) -> Stroke {
  Stroke { curve: line_through(from, to), from, to }
}

pub fn swung(from: Point, to: Point) -> Stroke {
  Stroke { curve: circle_through(from, to), from, to }
}

pub fn disc(center: Point, radius: F64) -> Petal {
  Petal { edges: [Edge { curve: :circle(center, radius), start: 0.0, end: tau }] }
}

// The slice at `index`, of a disc about O that's cut into `count` equal ones.
pub fn slice(index: Int, count: Int, radius: F64) -> Petal {
  (start, end) = (tau * F64(index) / F64(count), tau * F64(index + 1) / F64(count))
  Petal {
    edges: [
      Edge { curve: :line(origin, unit_at(start)), start: 0.0, end: radius },
      Edge { curve: :circle(origin, radius), start, end },
      Edge { curve: :line(origin, unit_at(end)), start: radius, end: 0.0 },
    ],
  }
}

// How many slices lie in one pile.
pub type Layers = Int where 0 <= it <= 3

// The outline around a curve's whole family.
pub fn silhouette_of(curve: Curve, symmetry: Symmetry) -> Ring {
  petals = find_petals(family_of(curve, symmetry))
  Ring.new(petals.max_by(petal => petal.area()) else panic("no outline"), symmetry)
}
