import vectors { vec2 }
import ./geometry { circle_through, distance, unit_at }
import ./lesson { Stroke }
import ./paper { a4 }
import ./samples { daisy, swung, with_arcs }
import ./symmetry { Symmetry, motions }

fn group_in(diagram: Html, class: Str) -> Text {
  groups = diagram.text().split_text("<g ").filter(group => group.starts_with("class=\"{class}\""))
  groups.join("")
}

test "each picture shows the earlier guides, the new ones and their centers" {
  diagrams = diagrams_of(Drawing(daisy(), a4))
  expect diagrams.map(diagram => group_in(diagram, "earlier").count("/>")) == [0, 1, 2, 4, 8]
  expect diagrams.map(diagram => group_in(diagram, "new").count("/>")) == [1, 1, 2, 4, 0]
  expect diagrams.map(diagram => group_in(diagram, "centers").count("/>")) == [1, 0, 2, 4, 0]
  expect diagrams.map(diagram => diagram.text().count("<path")) == [0, 0, 0, 0, 7]
}

fn daisy_with_arcs() -> List<Html> { diagrams_of(with_arcs(Drawing(daisy(), a4))) }

fn counts_in(class: Str, tag: Str) -> List<Int> {
  daisy_with_arcs().map(diagram => group_in(diagram, class).count(tag))
}

test "with arcs, only the circle about O is shown whole" {
  expect counts_in("new", "<circle") == [1, 0, 0, 0, 0]
  expect counts_in("new", "<path") == [0, 0, 2, 4, 0]
  expect counts_in("earlier", "<circle") == [0, 1, 1, 1, 1]
  expect counts_in("earlier", "<path") == [0, 0, 0, 2, 6]
}

test "the rest of a red circle is dashed in its own step only" {
  expect counts_in("rest", "/>") == [0, 0, 1, 1, 0]
}

test "the scale makes room for a line that runs on past the plate" {
  expect group_in(daisy_with_arcs()[1], "new").contains(`<line x1="0" y1="450" x2="0" y2="-450"/>`)
}

test "the scale makes room for the bulge of an arc, and not for the rest of its circle" {
  (start, end, reach) = each((-1.0, 1.0, 2.0), (2.5, 3.5, 1.0), (1.0, 3.0, 2.0 * 0.5.cos()))
  arc = Edge { curve: circle_through(vec2(1.0, 0.0), origin), start, end }
  expect view_of(daisy(), :pieces([arc])).scale.is_near(450.0 / reach, 1e-6)
}

test "a picture labels the points that its caption names" {
  drawing = Drawing(daisy(), a4)
  captions = wording.numbered_steps(drawing)
  for index, diagram in diagrams_of(drawing) {
    words = captions[index].replace(",", "").replace(".", "").words().list()
    for name in ["O", "A", "P", "Q"] {
      expect diagram.text().contains(">{name}</text>") == words.has(name)
    }
  }
}

// Takes a position from a line of SVG such as `<circle cx="1" cy="2" r="7"/>`.
fn position_in(line: Str) -> Point {
  numbers = line.split('"').filter_map(part => part.to_float())
  vec2(numbers[0], numbers[1])
}

// A capital and its halo reach about 20 units each way from here.
fn middle_of_label(line: Str) -> Point { position_in(line) + vec2(16.0, -15.0) }

fn marks_for(circles: [(Point, Point)]) -> Text {
  strokes = circles.map(((from, to)) => swung(from, to))
  marks(Step { strokes }, View.showing(2.0)).into_text()
}

fn hides_a_dot(source: Str) -> Bool {
  lines = source.lines()
  any at, line in lines {
    line.starts_with("<text") and lines[..at].any(beneath => {
      beneath.starts_with("<circle")
        and distance(position_in(beneath), middle_of_label(line)) < 27.0
    })
  }
}

test "P doesn't hide the center that's above it and to its right" {
  expect not hides_a_dot(marks_for([(vec2(0.57, 0.66), origin), (vec2(0.66, 0.57), origin)]))
}

type Reach = Int where 0 <= it <= 40
data Spot { reach: Reach, angle: u8 }

fn Spot.point(self) -> Point { unit_at(F64(@angle)) * (F64(@reach) / 20.0) }

test "every dot and label of any family can be seen" (symmetry: Symmetry, from: Spot, to: Spot) {
  source = marks_for(motions(symmetry).map(motion => {
    (motion.move_point(from.point()), motion.move_point(to.point()))
  }))

  expect not hides_a_dot(source)
  labels = source.lines().filter(line => line.starts_with("<text")).map(middle_of_label)
  expect labels.size == 2 and labels.all(at => max(at.x.abs(), at.y.abs()) <= 480.0)
}
