// Puts a lesson's files in a folder, in place of any lesson that was there.
import file_changes
import io
import ./handout

// Steps of two lessons would pass for one lesson, so the old files all go before a new one appears.
// The new ones are written first, out of sight, so that a full disk leaves the old lesson whole.
pub fn save(files: [handout.File], path: Path) {
  io.make_folders(path)
  folder = io.Folder.open_to_edit(path)
  _lock = folder.lock()
  _ = file_changes.remove_temps(path)  // A run that was killed leaves some.
  file_changes.save_many((edit batch) => {
    for file in files {
      batch.stage(
        folder,
        file.name,
        file_changes.SaveOptions { mode: 0o666 },
        add => add(file.contents),
      )
    }

    for name in saved_steps(folder) { folder.remove(name) }
    for file in files { folder.remove(file.name) }
  })
}

// A name alone doesn't make a file a lesson's, since the instructor may keep her own here too.
fn saved_steps(folder: io.Folder) -> List<Text> {
  var names = List<Text>()
  for entry in folder.list() {
    number = handout.step_named(entry.name) else continue
    if entry.stat.kind is :file and handout.is_picture_of_step(number, folder.read(entry.name)) {
      names.push(entry.name)
    }
  }

  names
}
