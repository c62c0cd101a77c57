// The construction pictures: one for each step, all at one scale.
import markup
import vectors { vec2 }
import ./geometry { Curve, Point, coincide, distance, origin }
import ./lesson { Lesson, Step, guides_of, reach_of }
import ./ornament { ring_shapes }
import ./svg { View, number }
import ./wording

pub data Diagram { picture: Html, caption: Text }

pub fn diagrams_of(lesson: Lesson) -> List<Diagram> {
  view = View.showing(reach_of(lesson))
  var diagrams = List<Diagram>()
  for index, step in lesson.steps {
    picture: Html =
      "{earlier_guides(lesson.steps[..index], view)}{new_guides(step, view)}{marks(step, view)}"
    caption = wording.instruction(step, lesson.steps[..index], :whole_guides)
    diagrams.push(Diagram { picture, caption })
  }

  outlines = lesson.rings.flat_map(ring => ring_shapes(ring, view, "none"))
  picture: Html = """
    {earlier_guides(lesson.steps, view)}<g class="ink" stroke="#1b1b1b" stroke-width="4" stroke-linejoin="round">
    {outlines}</g>

    """
  diagrams.push(Diagram { picture, caption: wording.inking(lesson) })
  diagrams
}

fn earlier_guides(steps: [Step], view: View) -> Html {
  shapes = guides_of(steps).map(curve => guide_shape(curve, view))
  "<g class=\"earlier\" fill=\"none\" stroke=\"#aaa59a\" stroke-width=\"1.3\">\n{shapes}</g>\n"
}

// The stroke that the caption spells out is red, and lies over the rest of its family.
fn new_guides(step: Step, view: View) -> Html {
  shapes = step.strokes.map(stroke => guide_shape(stroke.curve, view))
  """
    <g class="new" fill="none" stroke="#2a62b0" stroke-width="2.2">
    {shapes[1..]}</g>
    <g class="new" fill="none" stroke="#cf3a27" stroke-width="4.5">
    {shapes[0]}</g>

    """
}

// Far enough from the center to leave the picture, in picture units.
const line_reach = 750.0

fn guide_shape(curve: Curve, view: View) -> Html {
  match curve {
    :circle(center, radius) => {
      at = view.place(center)
      "<circle cx=\"{number(at.x)}\" cy=\"{number(at.y)}\" r=\"{number(radius * view.scale)}\"/>\n"
    }
    :line(_, direction) => {
      middle = curve.nearest_to(origin)
      a = view.place(middle - direction * (line_reach / view.scale))
      b = view.place(middle + direction * (line_reach / view.scale))
      "<line x1=\"{number(a.x)}\" y1=\"{number(a.y)}\" x2=\"{number(b.x)}\" y2=\"{number(b.y)}\"/>\n"
    }
  }
}

// Centers are solid dots, and points to draw through are hollow. They lie over the labels, so that
// none is hidden even where a label has no room.
fn marks(step: Step, view: View) -> Html {
  var solid = List<Html>(), hollow = List<Html>()
  for stroke in step.strokes {
    hollow.push_unique(dot(stroke.to, view))
    edit group = if stroke.curve is :circle(_, _) { solid } else { hollow }
    group.push_unique(dot(stroke.from, view))
  }

  """
    <g font-size="42" font-weight="bold" fill="#1b1b1b" stroke="#fffdf8" stroke-width="8" paint-order="stroke">
    {labels(step, view)}</g>
    <g class="through" fill="#fffdf8" stroke="#1b1b1b" stroke-width="2.5">
    {hollow}</g>
    <g class="centers" fill="#1b1b1b">
    {solid}</g>

    """
}

fn dot(point: Point, view: View) -> Html {
  at = view.place(point)
  "<circle cx=\"{number(at.x)}\" cy=\"{number(at.y)}\" r=\"7\"/>\n"
}

fn labels(step: Step, view: View) -> List<Html> {
  first = step.strokes[0]
  (from_name, to_name) = wording.names_in(first)
  dots = step.strokes.flat_map(stroke => [view.place(stroke.from), view.place(stroke.to)])
  from = room_beside(view.place(first.from), dots)
  to = room_beside(view.place(first.to), dots + [from])
  [label(from_name, from), label(to_name, to)]
}

// From a dot to the middle of its label, in picture units, with the best first.
const label_offsets: List<Point> = [
  vec2(27.0, -26.0),
  vec2(-27.0, -26.0),
  vec2(27.0, 26.0),
  vec2(-27.0, 26.0),
  vec2(0.0, -29.0),
  vec2(29.0, 0.0),
  vec2(-29.0, 0.0),
  vec2(0.0, 29.0),
]

// A label plainly names its own dot if everything else is this much farther from it.
const ample_margin = 12.0

fn room_beside(own: Point, taken: [Point]) -> Point {
  others = taken.filter(other => not coincide(other, own))
  best = label_offsets.max_by(offset => {
    var margin = ample_margin
    for other in others {
      margin = min(margin, distance(own + offset, other) - offset.length())
    }

    margin
  }) else panic("there are offsets")

  own + best
}

// A capital is about 32 units wide and 30 high.
fn label(name: Str, middle: Point) -> Html {
  "<text x=\"{number(middle.x - 16.0)}\" y=\"{number(middle.y + 15.0)}\">{name}</text>\n"
}
