// Lays a lesson out as files: the ornament, a picture of each step, and a sheet with all of them.
import markup
import ./diagrams { diagrams_of }
import ./drawing { Drawing }
import ./invention { most_steps_of_all }
import ./ornament { Palette }
import ./svg { document, framed }
import ./wording

pub data File { name: Text, contents: Text }

const picture_size = 1000
const panel_height = 1260
const columns = 3
const gutter = 50

// The longer captions for arcs get smaller type and not a taller panel, since a new size of panel
// would be one more way for a file of the instructor's to pass for a lesson's.
table Lettering | font_size: Int | line_height: Int | letters_per_line: Int {
  large         | 36             | 48               | 50
  small         | 32             | 42               | 56
}

pub fn files_of(drawing: Drawing, palette: Palette, title: Str) -> List<File> {
  finished = framed(0, 0, picture_size, ornament.picture(drawing.lesson, palette))
  var files: List<File> = [
    File { name: "ornament.svg", contents: document(title, picture_size, picture_size, finished) },
  ]

  lettering: Lettering = if drawing.pencil is :whole_guides { :large } else { :small }
  captions = wording.numbered_steps(drawing)
  var panels = List<Html>()
  for index, diagram in diagrams_of(drawing) {
    panels.push(panel(diagram, captions[index], lettering))
    contents = document("Step {index + 1}", picture_size, panel_height, panels[index])
    files.push(File { name: step_file_name(index + 1), contents })
  }

  opening: Html = "{finished}{caption(wording.preparation(drawing), lettering)}"
  files.push(File { name: "lesson.svg", contents: sheet(title, [opening] + panels) })
  files
}

fn step_file_name(number: Int) -> Text { "step-{number.zero_pad(2)}.svg" }

// The step that's saved under this name, if any is.
fn step_named(name: Str) -> Int? {
  number = try name.trim_prefix("step-").trim_suffix(".svg").to_int()
  if number >= 1 and name == step_file_name(number) { number } else { none }
}

// Whether some lesson has a file of this name.
pub fn could_save(name: Str) -> Bool {
  if step_named(name) is some(number) { return number <= most_steps_of_all }
  not headers_of(name).is_empty()
}

// How a lesson's file of this name may begin, with # for any number. Such files are already in
// people's folders, so a new layout has to add to these, and not change them.
pub fn headers_of(name: Str) -> List<Text> {
  title = "Rosette #: symmetry #, in # of # steps"
  if name == "ornament.svg" { return [header("1000 1000", title)] }
  if name == "lesson.svg" { return [header("3200 #", title)] }
  number = step_named(name) else return []
  [header("1000 1260", "Step {number}"), header("1000 1220", "Step {number}")]
}

fn header(size: Str, title: Str) -> Text {
  """
    <svg xmlns="http://www.w3.org/2000/svg" viewBox="0 0 {size}" font-family="Georgia, serif">
    <title>{title}</title>

    """
}

// Whether a lesson saved this file, as far as its first two lines can tell.
pub fn is_from_a_lesson(name: Str, contents: [u8]) -> Bool {
  headers_of(name).any(pattern => begins_like(contents, pattern))
}

const numeral = ascii_set("-0123456789")

fn begins_like(contents: [u8], pattern: Str) -> Bool {
  var at = 0
  for byte in pattern.bytes {
    if byte == '#' {
      end = contents.skip(at, numeral)
      if end == at { return false }
      at = end
    } else {
      if contents.get(at) != byte { return false }
      at += 1
    }
  }

  true
}

fn panel(diagram: Html, words: Str, lettering: Lettering) -> Html {
  """
    {framed(0, 0, picture_size, diagram)}<rect x="1" y="1" width="998" height="998" fill="none" stroke="#d8d2c4" stroke-width="2"/>
    {caption(words, lettering)}
    """
}

fn caption(text: Str, lettering: Lettering) -> List<Html> {
  var lines = List<Html>()
  for index, line in wording.wrap(text, lettering.letters_per_line) {
    y = picture_size + 58 + lettering.line_height * index
    lines.push("<text x=\"20\" y=\"{y}\" font-size=\"{lettering.font_size}\">{line}</text>\n")
  }

  lines
}

fn sheet(title: Str, panels: [Html]) -> Text {
  heading_height = 180
  var parts: List<Html> = ["<text x=\"{gutter}\" y=\"120\" font-size=\"76\">{title}</text>\n"]
  for index, panel in panels {
    x = gutter + (picture_size + gutter) * (index % columns)
    y = heading_height + panel_height * (index / columns)
    parts.push("<g transform=\"translate({x} {y})\">\n{panel}</g>\n")
  }

  width = gutter + (picture_size + gutter) * columns
  document(title, width, heading_height + panel_height * panels.size.ceil_div(columns), "{parts}")
}
