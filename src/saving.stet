// Puts a lesson's files in a folder, in place of any lesson that was there.
import file_changes
import io
import ./handout
import ./recognition { has_lesson_pattern, is_from_a_lesson, is_used_by_some_lesson }

// All but the last leave the earlier lesson as it was.
pub type SaveFailure =
  | name_taken(path: Text)  // Something that no lesson saved has a new file's name.
  | unreadable(path: Text)  // Nobody can tell whether this is part of the earlier lesson.
  | disk_failed(cause: io.Error)
  | not_put_back(cause: io.Error)  // The disk failed, and so did undoing the save.

// This takes the command's name, since a LogLine would put quotes around a path that came first.
pub fn SaveFailure.message(self, command: LogLine) -> LogLine {
  match self {
    :name_taken(path) => "{command}: won't replace {path}, which no lesson saved"
    :unreadable(path) =>
      "{command}: {path} can't be read, and may be part of an earlier lesson, so nothing was saved"
    :disk_failed(cause) => "{command}: {cause}"
    :not_put_back(cause) => "{command}: {cause}, and the folder couldn't be put back as it was, so any earlier lesson may be incomplete. Look for its missing files under hidden names that end in {Hidden.outgoing.suffix}"
  }
}

data OldFile { name: Text, contents: List<u8> }

// While a save is under way, each lesson's files wait out of sight.
table Hidden | suffix: LogLine {
  incoming   | ".new.saving~"
  outgoing   | ".old.saving~"
}

fn Hidden.name_for(self, name: Str) -> Text { ".{name}{@suffix}" }

pub fn save(files: [handout.File], path: Path) {
  replace_lesson(files, path) catch io.Error(cause) { fail SaveFailure.disk_failed(cause) }
}

fn replace_lesson(files: [handout.File], path: Path) {
  io.make_folders(path)
  folder = io.Folder.open_to_edit(path)
  _lock = folder.lock()
  old_files = folder.list_names().filter_map(name => read_lesson_file(folder, name))
  for file in files {
    if folder.exists(file.name) and not old_files.any(earlier => earlier.name == file.name) {
      fail SaveFailure.name_taken(folder.name_of(file.name))
    }
  }

  clear_leftovers(folder, path)

  {
    for file in files { stage(folder, file) }
    exchange(folder, path, old_files, files)
  } catch e {
    _ = works(() => remove_hidden(folder, :incoming))
    fail e
  }
}

// A name alone doesn't make a file a lesson's, since the instructor may keep her own here too.
fn read_lesson_file(folder: io.Folder, name: Str) -> OldFile? {
  if not has_lesson_pattern(name) { return none }
  contents = {
    if folder.stat(name)?.kind != :file { return none }
    folder.read(name)
  } catch _ {
    if is_used_by_some_lesson(name) { fail SaveFailure.unreadable(folder.name_of(name)) }
    return none
  }

  if is_from_a_lesson(name, contents) { OldFile { name, contents } } else { none }
}

// Removes what a killed run left half done. Its outgoing files stay until a save succeeds, since
// they may be all that's left of a lesson.
fn clear_leftovers(folder: io.Folder, path: Path) {
  // The library names its own temporary files, such as .lesson.svg.0123456789abcdef.saving~. They
  // come from `put_back`, and from earlier versions, which wrote every file that way.
  _ = file_changes.remove_temps(path)

  // It doesn't know the names that `stage` gives.
  remove_hidden(folder, :incoming)
}

// Writes and flushes a new file, so that a full disk is found before the old lesson is touched.
fn stage(folder: io.Folder, file: handout.File) {
  // A rename would replace even a picture that's been made read-only.
  if folder.exists(file.name) { _ = folder.open_to_write(file.name, create: false) }
  folder.stage(file.name, file.contents, at: Hidden.incoming.name_for(file.name)) catch e {
    fail folder.error(file.name, e.reason)
  }
}

// Steps of two lessons would pass for one lesson, so the old files all go before a new one appears.
fn exchange(folder: io.Folder, path: Path, old_files: [OldFile], files: [handout.File]) {
  var placed = List<Text>()
  {
    for file in old_files {
      folder.rename(file.name, Hidden.outgoing.name_for(file.name), durable: false)
    }

    folder.sync()
    for file in files {
      placed.push(file.name)  // A rename that fails may still have been made.
      folder.rename(Hidden.incoming.name_for(file.name), file.name, durable: false)
    }

    folder.sync()
    remove_hidden(folder, :outgoing)
    folder.sync()
  } catch cause {
    if not undo(folder, path, placed, old_files) { fail SaveFailure.not_put_back(cause) }
    fail cause
  }
}

// Returns whether the folder is as it was. One file that won't move doesn't stop the rest of its
// lesson, but the old files only come back once all the new ones have gone.
fn undo(folder: io.Folder, path: Path, placed: [Text], old_files: [OldFile]) -> Bool {
  stuck = placed.count(name => not works(() => withdraw(folder, name)))
  if stuck > 0 { return false }

  // This syncs by path, since a handle whose sync has failed fails every later one. Even if it
  // fails too, the old lesson is better back than hidden.
  _ = works(() => io.sync(path))
  lost = old_files.count(file => not works(() => put_back(folder, file)))
  works(() => io.sync(path)) and lost == 0
}

// A disk that refuses to rename a file may still remove it.
fn withdraw(folder: io.Folder, name: Str) {
  if not folder.exists(name) { return }
  folder.rename(name, Hidden.incoming.name_for(name), durable: false) catch _ {
    folder.remove(name, durable: false)
  }
}

fn put_back(folder: io.Folder, file: OldFile) {
  if folder.exists(file.name) { return }
  hidden = Hidden.outgoing.name_for(file.name)
  folder.rename(hidden, file.name, durable: false) catch _ {
    // The hidden file won't move, or the save got as far as removing it.
    folder.save(file.name, file.contents, durable: false)
    folder.sync(file.name)
    _ = works(() => folder.remove(hidden, durable: false))
  }
}

fn remove_hidden(folder: io.Folder, kind: Hidden) {
  for name in folder.list_names() {
    original = name.trim_prefix(".").trim_suffix(kind.suffix)
    if name == kind.name_for(original) and has_lesson_pattern(original) {
      folder.remove(name, durable: false)
    }
  }
}

// For clearing up after a failure, where it's the first failure that has to be reported.
fn works(attempt: fn() fails io.Error) -> Bool {
  attempt() catch _ { return false }
  true
}
