// Lays a lesson out as files: the ornament, a picture of each step, and a sheet with all of them.
// A new name, size or title has to be added to recognition.stet, or no later save will replace it.
import markup
import ./diagrams { diagrams_of }
import ./drawing { Drawing }
import ./ornament
import ./palette { Palette }
import ./svg { document, framed }
import ./wording

pub data File { name: Text, contents: Text }

const picture_size = 1000
const panel_height = 1260
const columns = 3
const gutter = 50

// The longer captions for arcs get smaller type and not a taller panel, since a new size of panel
// would be one more way for a file of the instructor's to pass for a lesson's.
table Lettering | font_size: Int | line_height: Int | letters_per_line: Int {
  large         | 36             | 48               | 50
  small         | 32             | 42               | 56
}

pub fn files_of(drawing: Drawing, palette: Palette, title: Str) -> List<File> {
  finished = framed(0, 0, picture_size, ornament.picture(drawing.lesson, palette))
  var files: List<File> = [
    File { name: "ornament.svg", contents: document(title, picture_size, picture_size, finished) },
  ]

  lettering: Lettering = if drawing.pencil is :whole_guides { :large } else { :small }
  captions = wording.numbered_steps(drawing)
  var panels = List<Html>()
  for index, diagram in diagrams_of(drawing) {
    panels.push(panel(diagram, captions[index], lettering))
    contents = document("Step {index + 1}", picture_size, panel_height, panels[index])
    files.push(File { name: step_file_name(index + 1), contents })
  }

  opening: Html = "{finished}{caption(wording.preparation(drawing), lettering)}"
  files.push(File { name: "lesson.svg", contents: sheet(title, [opening] + panels) })
  files
}

pub fn step_file_name(number: Int) -> Text { "step-{number.zero_pad(2)}.svg" }

fn panel(diagram: Html, words: Str, lettering: Lettering) -> Html {
  """
    {framed(0, 0, picture_size, diagram)}<rect x="1" y="1" width="998" height="998" fill="none" stroke="#d8d2c4" stroke-width="2"/>
    {caption(words, lettering)}
    """
}

fn caption(text: Str, lettering: Lettering) -> List<Html> {
  var lines = List<Html>()
  for index, line in wording.wrap(text, lettering.letters_per_line) {
    y = picture_size + 58 + lettering.line_height * index
    lines.push("<text x=\"20\" y=\"{y}\" font-size=\"{lettering.font_size}\">{line}</text>\n")
  }

  lines
}

fn sheet(title: Str, panels: [Html]) -> Text {
  heading_height = 180
  var parts: List<Html> = ["<text x=\"{gutter}\" y=\"120\" font-size=\"76\">{title}</text>\n"]
  for index, panel in panels {
    x = gutter + (picture_size + gutter) * (index % columns)
    y = heading_height + panel_height * (index / columns)
    parts.push("<g transform=\"translate({x} {y})\">\n{panel}</g>\n")
  }

  width = gutter + (picture_size + gutter) * columns
  document(title, width, heading_height + panel_height * panels.size.ceil_div(columns), "{parts}")
}
