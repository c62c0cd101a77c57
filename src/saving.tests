import system { FakeDisk }
import server/scenarios { check_concurrent, read_file, run_command }
import ./figure { first_point }
import ./samples { daisy }

// Each length is drawn at its own scale, so that two lessons have no file in common.
fn lesson_files(length: Int) -> List<handout.File> {
  var lesson = daisy()
  lesson.steps = List.filled(length - 1, lesson.steps[1])
  lesson.steps[0].strokes[0].from = first_point
  lesson.steps[0].strokes[0].to = first_point * F64(length)
  handout.files_of(lesson, :lapis, "{length} steps")
}

type Length = Int where 2 <= it <= 16
type Beyond = Int where 1 <= it <= 120
data Keepsake { beyond: Beyond, kind: KeepsakeKind }
type KeepsakeKind = bytes(List<u8>) | drawing | copied_step | folder

test "a save leaves the new lesson, none of the old one, and all else that was there" (
  old_length: Length,
  new_length: Length,
  keepsake: Keepsake,
) with Fs, Disk, FileInfo, FileControl = FakeDisk.new() {
  save(lesson_files(old_length), "out")
  number = max(old_length, new_length) + keepsake.beyond
  name = "out/step-{number.zero_pad(2)}.svg"
  path = if keepsake.kind is :folder { "{name}/notes" } else { name }
  contents: List<u8> = match keepsake.kind {
    :bytes(bytes) => bytes
    :drawing | :folder => concat(["<svg><title>Step {number}</title></svg>"])
    :copied_step => io.read("out/step-01.svg")
  }

  Fs.write_file(path, contents)
  files = lesson_files(new_length)
  save(files, "out")

  var expected = Map.of(files, file => ("out/{file.name}", copy file.contents.bytes))
  expected[path] = contents
  expect Fs.files.keys().sorted() == expected.keys().sorted()
  expect Fs.files == expected
}

fn holds(file: handout.File) -> Bool {
  (io.read_text("out/{file.name}") catch io.Error { reason: :missing, .. } { "" }) == file.contents
}

test "a disk that fills up leaves the old lesson whole"
    with Fs, Disk, FileInfo, FileControl = FakeDisk.new() {
  save(lesson_files(4), "out")
  Fs.free_bytes = 6000
  expect save(lesson_files(9), "out") fails io.Error { reason: :full, .. }
  expect lesson_files(4).all(holds) and io.list_names("out").size == 6
}

// A command that saves a lesson of the given length, and skips the search.
fn with_saver(scene: fn()) {
  scenarios.run(() => {
    length = Env.args()[0].to_int() else panic("the test gives a length")
    save(lesson_files(length), "out") catch _ { return 1 }
    0
  }, autostart: false, scene)
}

fn count_saved(length: Int) -> Int {
  lesson_files(length).count(file => read_file("out/{file.name}") == file.contents)
}

test "whatever stops a save, two lessons never mix, and the next save mends it" with scenarios {
  set_time_limit(120s)
  (before, after) = each((2, 4), (4, 2))
  with_saver(() => {
    expect run_command("{before}").exit_code == 0
    result = simulate(() => run_command("{after}"))
    expect count_saved(before) == 0 or count_saved(after) == 0
    if result.exit_code == 0 { expect count_saved(after) == after + 2 }

    expect run_command("3").exit_code == 0
    expect [before, after, 3].map(count_saved) == [0, 0, 5]
    expect scenarios.main_host()
        .edit_disk(disk => disk.files.keys())
        .filter(path => path.contains("out/")).size
      == 5
  })
}

test "two saves to one folder take turns" with scenarios {
  with_saver(() => check_concurrent("2", "4"))
}
