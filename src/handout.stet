// Lays a lesson out as files: the ornament, a picture of each step, and a sheet with all of them.
import markup
import ./diagrams { Diagram, diagrams_of }
import ./lesson { Lesson }
import ./ornament { Palette }
import ./svg { document, framed }
import ./wording

pub data File { name: Text, contents: Text }

const picture_size = 1000
const panel_height = 1260
const columns = 3
const gutter = 50

pub fn files_of(lesson: Lesson, palette: Palette, title: Str) -> List<File> {
  finished = framed(0, 0, picture_size, ornament.picture(lesson, palette))
  var files: List<File> = [
    File { name: "ornament.svg", contents: document(title, picture_size, picture_size, finished) },
  ]

  var panels = List<Html>()
  for index, diagram in diagrams_of(lesson) {
    panels.push(panel(index + 1, diagram))
    contents = step_document(index + 1, panels[index])
    files.push(File { name: step_file_name(index + 1), contents })
  }

  opening: Html = "{finished}{caption(wording.preparation(lesson))}"
  files.push(File { name: "lesson.svg", contents: sheet(title, [opening] + panels) })
  files
}

fn step_file_name(number: Int) -> Text { "step-{number.zero_pad(2)}.svg" }

// The step that's saved under this name, if any is.
pub fn step_named(name: Str) -> Int? {
  number = try name.trim_prefix("step-").trim_suffix(".svg").to_int()
  if number >= 1 and name == step_file_name(number) { number } else { none }
}

fn step_document(number: Int, body: Html) -> Text {
  document("Step {number}", picture_size, panel_height, body)
}

// Whether this is some lesson's picture of that step. They all begin alike, up to the background.
pub fn is_picture_of_step(number: Int, contents: [u8]) -> Bool {
  contents.starts_with(step_document(number, "").cut_text("<rect").0)
}

fn panel(number: Int, diagram: Diagram) -> Html {
  """
    {framed(0, 0, picture_size, diagram.picture)}<rect x="1" y="1" width="998" height="998" fill="none" stroke="#d8d2c4" stroke-width="2"/>
    {caption("{number}. {diagram.caption}")}
    """
}

fn caption(text: Str) -> List<Html> {
  var lines = List<Html>()
  for index, line in wording.wrap(text, 50) {
    lines.push(
      "<text x=\"20\" y=\"{picture_size + 58 + 48 * index}\" font-size=\"36\">{line}</text>\n"
    )
  }

  lines
}

fn sheet(title: Str, panels: [Html]) -> Text {
  heading_height = 180
  var parts: List<Html> = ["<text x=\"{gutter}\" y=\"120\" font-size=\"76\">{title}</text>\n"]
  for index, panel in panels {
    x = gutter + (picture_size + gutter) * (index % columns)
    y = heading_height + panel_height * (index / columns)
    parts.push("<g transform=\"translate({x} {y})\">\n{panel}</g>\n")
  }

  width = gutter + (picture_size + gutter) * columns
  document(title, width, heading_height + panel_height * panels.size.ceil_div(columns), "{parts}")
}
