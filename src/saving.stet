// Puts a lesson's files in a folder, in place of any lesson that was there.
import io
import ./handout

pub fn save(files: [handout.File], folder: Path) {
  io.make_folders(folder)
  for file in files { io.save("{folder}/{file.name}", file.contents) }

  // The last steps of a longer lesson that was saved here before would pass for part of this one.
  for name in io.list_names(folder) {
    if handout.is_step_file_name(name) and not files.any(file => file.name == name) {
      io.remove("{folder}/{name}")
    }
  }
}
