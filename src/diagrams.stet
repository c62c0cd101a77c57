// The construction pictures: one for each step, ending with the inking, and all at one scale.
import markup
import vectors { vec2 }
import ./drawing { Drawing, Pencil }
import ./geometry { Curve, Point, coincide, distance, origin }
import ./lesson { Lesson, Step, guides_of, reach_of }
import ./ornament { ring_shapes }
import ./pencil { gaps_between, lying_on }
import ./petals { Edge }
import ./svg { View, number }
import ./wording

pub fn diagrams_of(drawing: Drawing) -> List<Html> {
  lesson = drawing.lesson
  pencil = drawing.pencil
  view = view_of(lesson, pencil)
  var diagrams = List<Html>()
  for index, step in lesson.steps {
    earlier = lesson.steps[..index]
    guides: Html = "{earlier_guides(earlier, pencil, view)}{new_guides(step, pencil, view)}"
    diagrams.push("{rest_of_red_circle(step, pencil, view)}{guides}{marks(step, view)}")
  }

  outlines = lesson.rings.flat_map(ring => ring_shapes(ring, view, "none"))
  inking: Html = """
    {earlier_guides(lesson.steps, pencil, view)}<g class="ink" stroke="#1b1b1b" stroke-width="4" stroke-linejoin="round">
    {outlines}</g>

    """
  diagrams.push(inking)
  diagrams
}

// A whole guide may run out of the picture, but a student has to see where each piece ends.
fn view_of(lesson: Lesson, pencil: Pencil) -> View {
  var reach = reach_of(lesson)
  if pencil is :pieces(pieces) {
    for piece in pieces { reach = max(reach, piece.reach()) }
  }

  View.showing(reach)
}

fn earlier_guides(steps: [Step], pencil: Pencil, view: View) -> Html {
  shapes = guides_of(steps).map(curve => pencil_shapes(curve, pencil, view))
  "<g class=\"earlier\" fill=\"none\" stroke=\"#aaa59a\" stroke-width=\"1.3\">\n{shapes}</g>\n"
}

// The stroke that the caption spells out is red, and lies over the rest of its family.
fn new_guides(step: Step, pencil: Pencil, view: View) -> Html {
  shapes = step.strokes.map(stroke => pencil_shapes(stroke.curve, pencil, view))
  """
    <g class="new" fill="none" stroke="#2a62b0" stroke-width="2.2">
    {shapes[1..]}</g>
    <g class="new" fill="none" stroke="#cf3a27" stroke-width="4.5">
    {shapes[0]}</g>

    """
}

// This shows which center the red arcs belong to. It isn't pencil work, so it lies under all that.
fn rest_of_red_circle(step: Step, pencil: Pencil, view: View) -> Html {
  :pieces(pieces) = pencil else return ""
  red = step.strokes[0].curve
  if red is :line(_, _) { return "" }
  shapes = gaps_between(lying_on(red, pieces)).map(gap => piece_shape(gap, view))
  if shapes.is_empty() { return "" }
  """
    <g class="rest" fill="none" stroke="#cf3a27" stroke-width="1.6" stroke-opacity="0.4" stroke-dasharray="8 8">
    {shapes}</g>

    """
}

fn pencil_shapes(guide: Curve, pencil: Pencil, view: View) -> Html {
  match pencil {
    :whole_guides => guide_shape(guide, view)
    :pieces(pieces) => "{lying_on(guide, pieces).map(piece => piece_shape(piece, view))}"
  }
}

fn piece_shape(piece: Edge, view: View) -> Html {
  if piece.is_whole_circle() { return guide_shape(piece.curve, view) }
  match piece.curve {
    :circle(_, _) => "<path d=\"{view.open_path_of(piece)}\"/>\n"
    :line(_, _) => line_shape(piece.first_point(), piece.last_point(), view)
  }
}

// Far enough from the center to leave the picture, in picture units.
const line_reach = 750.0

fn guide_shape(curve: Curve, view: View) -> Html {
  match curve {
    :circle(center, radius) => {
      at = view.place(center)
      "<circle cx=\"{number(at.x)}\" cy=\"{number(at.y)}\" r=\"{number(radius * view.scale)}\"/>\n"
    }
    :line(_, direction) => {
      middle = curve.nearest_to(origin)
      half = direction * (line_reach / view.scale)
      line_shape(middle - half, middle + half, view)
    }
  }
}

fn line_shape(from: Point, to: Point, view: View) -> Html {
  a = view.place(from)
  b = view.place(to)
  "<line x1=\"{number(a.x)}\" y1=\"{number(a.y)}\" x2=\"{number(b.x)}\" y2=\"{number(b.y)}\"/>\n"
}

// Centers are solid dots, and points to draw through are hollow. They lie over the labels, so that
// none is hidden even where a label has no room.
fn marks(step: Step, view: View) -> Html {
  var solid = List<Html>(), hollow = List<Html>()
  for stroke in step.strokes {
    hollow.push_unique(dot(stroke.to, view))
    edit group = if stroke.curve is :circle(_, _) { solid } else { hollow }
    group.push_unique(dot(stroke.from, view))
  }

  """
    <g font-size="42" font-weight="bold" fill="#1b1b1b" stroke="#fffdf8" stroke-width="8" paint-order="stroke">
    {labels(step, view)}</g>
    <g class="through" fill="#fffdf8" stroke="#1b1b1b" stroke-width="2.5">
    {hollow}</g>
    <g class="centers" fill="#1b1b1b">
    {solid}</g>

    """
}

fn dot(point: Point, view: View) -> Html {
  at = view.place(point)
  "<circle cx=\"{number(at.x)}\" cy=\"{number(at.y)}\" r=\"7\"/>\n"
}

fn labels(step: Step, view: View) -> List<Html> {
  first = step.strokes[0]
  (from_name, to_name) = wording.names_in(first)
  dots = step.strokes.flat_map(stroke => [view.place(stroke.from), view.place(stroke.to)])
  from = room_beside(view.place(first.from), dots)
  to = room_beside(view.place(first.to), dots + [from])
  [label(from_name, from), label(to_name, to)]
}

// From a dot to the middle of its label, in picture units, with the best first.
const label_offsets: List<Point> = [
  vec2(27.0, -26.0),
  vec2(-27.0, -26.0),
  vec2(27.0, 26.0),
  vec2(-27.0, 26.0),
  vec2(0.0, -29.0),
  vec2(29.0, 0.0),
  vec2(-29.0, 0.0),
  vec2(0.0, 29.0),
]

// A label plainly names its own dot if everything else is this much farther from it.
const ample_margin = 12.0

fn room_beside(own: Point, taken: [Point]) -> Point {
  others = taken.filter(other => not coincide(other, own))
  best = label_offsets.max_by(offset => {
    var margin = ample_margin
    for other in others {
      margin = min(margin, distance(own + offset, other) - offset.length())
    }

    margin
  }) else panic("there are offsets")

  own + best
}

// A capital is about 32 units wide and 30 high.
fn label(name: Str, middle: Point) -> Html {
  "<text x=\"{number(middle.x - 16.0)}\" y=\"{number(middle.y + 15.0)}\">{name}</text>\n"
}
