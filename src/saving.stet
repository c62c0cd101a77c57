// Puts a lesson's files in a folder, in place of any lesson that was there.
import io
import ./handout

pub fn save(files: [handout.File], folder: Path) {
  io.make_folders(folder)
  for file in files { io.save("{folder}/{file.name}", file.contents) }

  // The last steps of a longer lesson that was saved here before would pass for part of this one.
  for name in saved_steps(folder) {
    if not files.any(file => file.name == name) { io.remove("{folder}/{name}") }
  }
}

// A name alone doesn't make a file a lesson's, since the instructor may keep her own here too.
fn saved_steps(folder: Path) -> List<Text> {
  var names = List<Text>()
  for entry in io.list(folder) {
    number = handout.step_named(entry.name) else continue
    if entry.stat.kind is :file
        and handout.is_picture_of_step(number, io.read("{folder}/{entry.name}")) {
      names.push(entry.name)
    }
  }

  names
}
