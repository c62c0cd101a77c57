import file_details
import system { FakeDisk }
import server/scenarios { check_concurrent, read_file, run_command }
import ./drawing { Drawing }
import ./figure { first_point }
import ./paper { a4 }
import ./samples { daisy }
import ./wording

// Each length is drawn at its own scale, so that two lessons have no file in common.
fn lesson_files(length: Int) -> List<handout.File> {
  var lesson = daisy()
  lesson.steps = List.filled(length - 1, lesson.steps[1])
  lesson.steps[0].strokes[0].from = first_point
  lesson.steps[0].strokes[0].to = first_point * F64(length)
  handout.files_of(Drawing(lesson, a4), :lapis, wording.title(lesson, length, 1))
}

fn as_saved(files: [handout.File]) -> Map<Text, List<u8>> {
  Map.of(files, file => ("out/{file.name}", copy file.contents.bytes))
}

type Length = Int where 2 <= it <= 16
type Beyond = Int where 1 <= it <= 120
data Keepsake { beyond: Beyond, kind: KeepsakeKind }
type KeepsakeKind = bytes(List<u8>) | drawing | copied_step | folder

test "a save leaves the new lesson, none of the old one, and all else that was there" (
  old_length: Length,
  new_length: Length,
  keepsake: Keepsake,
) with Fs, Disk, FileInfo, FileControl = FakeDisk.new() {
  save(lesson_files(old_length), "out")
  number = max(old_length, new_length) + keepsake.beyond
  name = "out/step-{number.zero_pad(2)}.svg"
  path = if keepsake.kind is :folder { "{name}/notes" } else { name }
  contents: List<u8> = match keepsake.kind {
    :bytes(bytes) => bytes
    :drawing | :folder => concat(["<svg><title>Step {number}</title></svg>"])
    :copied_step => io.read("out/step-01.svg")
  }

  Fs.write_file(path, contents)
  files = lesson_files(new_length)
  save(files, "out")

  var expected = as_saved(files)
  expected[path] = contents
  expect Fs.files.keys().sorted() == expected.keys().sorted()
  expect Fs.files == expected
}

type OwnFile =
  | bytes(List<u8>)
  | retitled_picture
  | renamed_picture
  | link_to_picture
  | broken_link
  | empty_folder

// Puts something of the instructor's in the folder, where a lesson would put this picture.
fn plant(own: OwnFile, picture: handout.File, other: handout.File) {
  path: Path = "out/{picture.name}"
  io.remove(path)
  match own {
    :bytes(bytes) => io.save(path, bytes)
    :retitled_picture => io.save(path, picture.contents.replace("</title>", ", for Ann</title>"))
    :renamed_picture => io.save(path, other.contents)
    :link_to_picture => {
      io.save("out/kept.svg", picture.contents)
      file_details.make_symlink("kept.svg", path)
    }
    :broken_link => file_details.make_symlink("gone.svg", path)
    :empty_folder => io.make_folders(path)
  }
}

fn entries() -> List<io.Entry> { io.Folder.open_to_read("out").list() }

type Place = Int where 0 <= it <= 17

test "whatever the instructor keeps under any of a lesson's names, no save touches it" (
  old_length: Length,
  new_length: Length,
  place: Place,
  own: OwnFile,
) with Fs, Disk, FileInfo, FileControl = FakeDisk.new() {
  pictures = lesson_files(16)
  name = pictures[place].name
  save(lesson_files(old_length), "out")
  plant(own, pictures[place], pictures[(place + 1) % pictures.size])
  Fs.write_file("out/.lesson.svg.0123456789abcdef.saving~", "left by a run that was killed")
  (old_entries, old_contents) = (entries(), copy Fs.files)

  files = lesson_files(new_length)
  if files.any(file => file.name == name) {
    expect save(files, "out") fails :name_taken(_)
    expect entries() == old_entries and Fs.files == old_contents
  } else {
    save(files, "out")
    expect files.all(holds)
    expect entries().filter(entry => not files.any(file => file.name == entry.name))
      == old_entries.filter(entry => entry.name == name or entry.name == "kept.svg")
    expect Fs.files.get("out/{name}") == old_contents.get("out/{name}")
  }
}

fn holds(file: handout.File) -> Bool {
  (io.read_text("out/{file.name}") catch io.Error { reason: :missing, .. } { "" }) == file.contents
}

test "a file that can't be read stops a save, under any name that a lesson could have" (
  old_length: Length,
  new_length: Length,
  place: Place,
  can_look_up: Bool,
) with Fs, Disk, FileInfo, FileControl = FakeDisk.new() {
  picture = lesson_files(16)[place]
  save(lesson_files(old_length), "out")
  Fs.write_file("out/{picture.name}", picture.contents)
  file_details.chmod("out/{picture.name}", 0)
  if not can_look_up { Fs.denied = ["out/{picture.name}"] }
  before = copy Fs.files
  expect save(lesson_files(new_length), "out") fails :unreadable(_)
  expect Fs.files == before
}

test "a file that can't be read is no obstacle under a name that no lesson has"
    with Fs, Disk, FileInfo, FileControl = FakeDisk.new() {
  name = each("step-17.svg", "step-100.svg", "step-00.svg", "step-9.svg", "class.txt")
  Fs.write_file("out/{name}", "mine")
  file_details.chmod("out/{name}", 0)
  if each(false, true) { Fs.denied = ["out/{name}"] }
  save(lesson_files(4), "out")
  expect lesson_files(4).all(holds) and Fs.files.has("out/{name}")
}

test "a disk that fills up leaves the old lesson whole"
    with Fs, Disk, FileInfo, FileControl = FakeDisk.new() {
  save(lesson_files(4), "out")
  Fs.free_bytes = 6000
  expect save(lesson_files(9), "out") fails :disk_failed(io.Error { reason: :full, .. })
  expect lesson_files(4).all(holds) and io.list_names("out").size == 6
}

test "a disk that only fails as the new files are flushed leaves the old lesson whole"
    with Fs, Disk, FileInfo, FileControl = FakeDisk.new() {
  save(lesson_files(7), "out")
  before = copy Fs.files
  Fs.syncs_before_failure = each(0..=10)
  expect save(lesson_files(5), "out") fails _
  expect Fs.files == before
}

test "whichever call to the disk fails, a save is made in full or changes nothing" {
  (old_length, new_length) = each((2, 3), (3, 2))
  (earlier, later) = (lesson_files(old_length), lesson_files(new_length))
  var calls_before = 0
  loop {
    with Fs, Disk, FileInfo, FileControl = FakeDisk.new() {
      save(earlier, "out")
      Fs.failing_calls = [calls_before]
      var expected = as_saved(later)
      save(later, "out") catch e {
        expect e is not :not_put_back(_)
        expected = as_saved(earlier)
      }

      expect Fs.files.keys().sorted() == expected.keys().sorted()
      expect Fs.files == expected
      if not Fs.failing_calls.is_empty() { break }  // The save ended before that call.
    }

    calls_before += 1
  }
}

type Changes = Int where 0 <= it <= 40
type Burst = Int where 1 <= it <= 12

test "a disk that goes on failing mixes no lessons, and any loss is reported" (
  first_failure: Changes,
  burst: Burst,
  is_longer: Bool,
) with Fs, Disk, FileInfo, FileControl = FakeDisk.new() {
  (earlier, later) = (lesson_files(if is_longer { 2 } else { 4 }), lesson_files(3))
  save(earlier, "out")
  Fs.failing_changes = [first_failure] + List.filled(burst - 1, 0)
  var expected: List<handout.File>? = copy later
  save(later, "out") catch e {
    expected = if e is :not_put_back(_) { none } else { earlier }
  }

  Fs.failing_changes = []

  expect not earlier.any(holds) or not later.any(holds)
  if expected is some(files) {
    expect files.all(holds)
    expect io.list_names("out").count(name => not name.starts_with(".")) == files.size
  }

  save(later, "out")
  expect Fs.files == as_saved(later)
}

test "what a killed save hid of the earlier lesson is kept until a save succeeds"
    with Fs, Disk, FileInfo, FileControl = FakeDisk.new() {
  save(lesson_files(4), "out")
  io.rename("out/lesson.svg", "out/.lesson.svg.old.saving~")
  before = copy Fs.files
  Fs.free_bytes = 0
  expect save(lesson_files(3), "out") fails :disk_failed(io.Error { reason: :full, .. })
  expect Fs.files == before
  Fs.free_bytes = 1_000_000
  save(lesson_files(3), "out")
  expect Fs.files == as_saved(lesson_files(3))
}

test "a picture's permissions are kept, and a read-only one isn't replaced"
    with Fs, Disk, FileInfo, FileControl = FakeDisk.new() {
  save(lesson_files(4), "out")
  file_details.chmod("out/step-02.svg", 0o600)
  save(lesson_files(3), "out")
  expect file_details.metadata("out/step-02.svg", follow: false)?.mode == 0o600
  file_details.chmod("out/step-02.svg", 0o444)
  expect save(lesson_files(4), "out") fails :disk_failed(io.Error { reason: :denied, .. })
  expect Fs.files == as_saved(lesson_files(3))
}

// A command that saves a lesson of the given length, and skips the search.
fn with_saver(scene: fn()) {
  scenarios.run(() => {
    length = Env.args()[0].to_int() else panic("the test gives a length")
    save(lesson_files(length), "out") catch _ { return 1 }
    0
  }, autostart: false, scene)
}

fn count_saved(length: Int) -> Int {
  lesson_files(length).count(file => read_file("out/{file.name}") == file.contents)
}

test "whatever stops a save, two lessons never mix, and the next save mends it" with scenarios {
  set_time_limit(120s)
  (before, after) = each((2, 4), (4, 2))
  with_saver(() => {
    expect run_command("{before}").exit_code == 0
    result = simulate(() => run_command("{after}"))
    expect count_saved(before) == 0 or count_saved(after) == 0
    if result.exit_code == 0 { expect count_saved(after) == after + 2 }

    expect run_command("3").exit_code == 0
    expect [before, after, 3].map(count_saved) == [0, 0, 5]
    expect scenarios.main_host()
        .edit_disk(disk => disk.files.keys())
        .filter(path => path.contains("out/")).size
      == 5
  })
}

test "two saves to one folder take turns" with scenarios {
  with_saver(() => check_concurrent("2", "4"))
}
