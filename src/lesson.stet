// An ornament, with the steps that a student follows to draw it.
import ./figure { Figure, can_be_drawn_whole }
import ./geometry { Curve, Point, tolerance }
import ./petals { Petal }
import ./rings { Ring }
import ./rules { drawn_in, is_inked }
import ./symmetry { Symmetry }
import ./trim { Guide, is_all_drawable, is_relied_on }

// One guide: a circle about `from` through `to`, or a line through both.
pub data Stroke { curve: Curve, from: Point, to: Point }

// The members of one family that the ornament needs.
pub data Step { strokes: List<Stroke> }

// The rings are in the order of painting, so that each comes after those that it lies within.
pub data Lesson { symmetry: Symmetry, steps: List<Step>, rings: List<Ring> }

// Inking the petals is one more step, after those that draw guides.
pub fn step_count(steps: [Step]) -> Int { steps.size + 1 }

pub spec fn is_lesson_of(lesson: Lesson, figure: Figure) -> Bool {
  lesson.symmetry == figure.symmetry and is_traced(lesson.steps, figure, lesson.rings)
}

// Whether the steps draw just the guides that the rings need, going by the figure's record.
pub spec fn is_traced(steps: [Step], figure: Figure, rings: [Ring]) -> Bool {
  any kept: List<Bool> {
    keeps_just_the_needed(kept, figure, rings)
      and identical(drawn_in(steps), picked(figure.curves, kept))
  }
}

spec fn keeps_just_the_needed(kept: [Bool], figure: Figure, rings: [Ring]) -> Bool {
  kept.size == figure.curves.size
    and (every ring in rings {
      every petal in ring.petals { has_guides_for(petal, figure.curves, kept) }
    })
    and is_all_drawable(figure.plan, kept)
    and every id, curve in figure.curves {
      not kept[id] or is_inked(curve, rings) or is_relied_on(figure.plan, id, kept)
    }
}

spec fn has_guides_for(petal: Petal, curves: [Curve], kept: [Bool]) -> Bool {
  every edge in petal.edges {
    any id, curve in curves {
      id < kept.size and kept[id] and curve.coincides_with(edge.curve)
    }
  }
}

// The kept curves, each once, in the order of drawing.
spec fn picked(curves: [Curve], kept: [Bool]) -> [Curve] {
  last = curves.last() else return []
  before = picked(curves[..curves.size - 1], kept)
  if kept.get(curves.size - 1) == true { before + [last] } else { before }
}

// Returns the figure's steps, cut down to the guides that these rings depend on.
pub fn trace_steps(figure: Figure, rings: [Ring]) -> List<Step> {
  claim is_traced(result, figure, rings)

  kept = figure.plan.trim(inked_guides(figure, rings))
  proof can_be_drawn_whole(figure)
  prove keeps_just_the_needed(kept, figure, rings)
  steps_drawing(figure, kept)
}

fn steps_drawing(figure: Figure, kept: [Bool]) -> List<Step> {
  claim identical(drawn_in(result), picked(figure.curves, kept))

  var steps = List<Step>(), current_start = -1
  for id, guide in figure.plan.guides {
    invariant identical(drawn_in(steps), picked(figure.curves[..id], kept))

    if not kept[id] { continue }
    if guide.step_start != current_start { steps.push(Step { strokes: [] }) }
    current_start = guide.step_start
    edit strokes = steps[steps.size - 1].strokes
    strokes.push(choose_stroke(figure, id, kept, strokes))
  }

  steps
}

// Prefers to repeat a stroke of the same step, turned, so that the marked points are symmetrical.
fn choose_stroke(figure: Figure, id: Size, kept: [Bool], siblings: [Stroke]) -> Stroke {
  claim id < figure.curves.size and identical(result.curve, figure.curves[id])

  guide = figure.plan.guides[id]
  points = figure.places.points
  repeats = guide.ways.filter(way => {
    siblings.any(sibling => sibling.turns_into(points[way.from], points[way.to]))
  })

  way = figure.plan.way_to_draw(Guide { step_start: guide.step_start, ways: repeats }, kept)
    else figure.plan.way_to_draw(guide, kept)
    else panic("trimming keeps every guide drawable")
  Stroke { curve: figure.curves[id], from: points[way.from], to: points[way.to] }
}

fn Stroke.turns_into(self, from: Point, to: Point) -> Bool {
  @from.length().is_near(from.length(), tolerance)
    and @to.length().is_near(to.length(), tolerance)
    and @from.cross(@to).is_near(from.cross(to), tolerance)
}

fn inked_guides(figure: Figure, rings: [Ring]) -> List<Bool> {
  claim result.size == figure.curves.size
  claim every ring in rings {
    every petal in ring.petals { has_guides_for(petal, figure.curves, result) }
  }

  claim every id, curve in figure.curves { not result[id] or is_inked(curve, rings) }

  var inked = List.filled(figure.curves.size, false)
  for ring in rings {
    for petal in ring.petals {
      for edge in petal.edges {
        inked[figure.find_guide(edge.curve) else panic("rings come from whole families")] = true
      }
    }
  }

  inked
}

pub fn guides_of(steps: [Step]) -> List<Curve> {
  steps.flat_map(step => step.strokes.map(stroke => stroke.curve))
}

// The first ring is the plate, which holds all the others.
pub fn ornament_radius(lesson: Lesson) -> F64 { lesson.rings[0].petals[0].reach() }

// How far from the center the student works. Parts of guides beyond this aren't needed.
pub fn reach_of(lesson: Lesson) -> F64 {
  var reach = ornament_radius(lesson)
  for step in lesson.steps {
    for stroke in step.strokes {
      reach = max(reach, max(stroke.from.length(), stroke.to.length()))
    }
  }

  reach
}
