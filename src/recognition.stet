// Tells a lesson's files from the instructor's own, so that a save knows what it may replace. Such
// files are already in people's folders, so a new layout has to add to this, and not change it.
import ./handout { step_file_name }
import ./invention { most_steps_of_all }

// Whether a lesson saved this file, as far as its first two lines can tell.
pub fn is_from_a_lesson(name: Str, contents: [u8]) -> Bool {
  headers_of(name).any(pattern => begins_like(contents, pattern))
}

// Whether a file of this name is worth a look. A step may have any number here, since its header
// then settles whose it is.
pub fn has_lesson_pattern(name: Str) -> Bool { not headers_of(name).is_empty() }

// Whether some lesson really has a file of this name, which is all there is to go by if the file
// can't be read. It's the narrower test, so that an unreadable step-17.svg doesn't stop every save.
pub fn is_used_by_some_lesson(name: Str) -> Bool {
  if step_named(name) is some(number) { return number <= most_steps_of_all }
  has_lesson_pattern(name)
}

// The step that's saved under this name, if any is.
fn step_named(name: Str) -> Int? {
  number = try name.trim_prefix("step-").trim_suffix(".svg").to_int()
  if number >= 1 and name == step_file_name(number) { number } else { none }
}

const step_size = "1000 1260"

// The first version's steps had less room for their captions.
const first_step_size = "1000 1220"

// How a lesson's file of this name may begin, with # for any number.
fn headers_of(name: Str) -> List<Text> {
  title = "Rosette #: symmetry #, in # of # steps"
  if name == "ornament.svg" { return [header("1000 1000", title)] }
  if name == "lesson.svg" { return [header("3200 #", title)] }
  number = step_named(name) else return []
  [header(step_size, "Step {number}"), header(first_step_size, "Step {number}")]
}

fn header(size: Str, title: Str) -> Text {
  """
    <svg xmlns="http://www.w3.org/2000/svg" viewBox="0 0 {size}" font-family="Georgia, serif">
    <title>{title}</title>

    """
}

const numeral = ascii_set("-0123456789")

fn begins_like(contents: [u8], pattern: Str) -> Bool {
  var at = 0
  for byte in pattern.bytes {
    if byte == '#' {
      end = contents.skip(at, numeral)
      if end == at { return false }
      at = end
    } else {
      if contents.get(at) != byte { return false }
      at += 1
    }
  }

  true
}
