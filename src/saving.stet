// Puts a lesson's files in a folder, in place of any lesson that was there.
import file_changes
import io
import ./handout

// Something that no lesson saved has the name of one of the new files.
pub data NameTaken { path: Text }

// Steps of two lessons would pass for one lesson, so the old files all go before a new one appears.
// The new ones are written first, out of sight, so that a full disk leaves the old lesson whole.
pub fn save(files: [handout.File], path: Path) {
  io.make_folders(path)
  folder = io.Folder.open_to_edit(path)
  _lock = folder.lock()
  old_names = folder.list_names().filter(name => is_lesson_file(folder, name))
  for file in files {
    if folder.exists(file.name) and not old_names.has(file.name) {
      fail NameTaken { path: folder.name_of(file.name) }
    }
  }

  _ = file_changes.remove_temps(path)  // A run that was killed leaves some.
  file_changes.save_many((edit batch) => {
    for file in files {
      batch.stage(
        folder,
        file.name,
        file_changes.SaveOptions { mode: 0o666 },
        add => add(file.contents),
      )
    }

    for name in old_names { folder.remove(name) }
  })
}

// A name alone doesn't make a file a lesson's, since the instructor may keep her own here too.
fn is_lesson_file(folder: io.Folder, name: Str) -> Bool {
  if handout.headers_of(name).is_empty() or folder.stat(name)?.kind != :file { return false }
  contents = folder.read(name) catch io.Error { reason: :denied, .. } { return false }
  handout.is_from_a_lesson(name, contents)
}
