import system { FakeDisk }
import ./figure { first_point }
import ./samples { daisy }

// Each length is drawn at its own scale, so that two lessons have no file in common.
fn lesson_files(length: Int) -> List<handout.File> {
  var lesson = daisy()
  lesson.steps = List.filled(length - 1, lesson.steps[1])
  lesson.steps[0].strokes[0].to = first_point * F64(length)
  handout.files_of(lesson, :lapis, "{length} steps")
}

type Length = Int where 2 <= it <= 16
type Beyond = Int where 1 <= it <= 120
data Keepsake { beyond: Beyond, kind: KeepsakeKind }
type KeepsakeKind = bytes(List<u8>) | drawing | copied_step | folder

test "a save leaves the new lesson, none of the old one, and all else that was there" (
  old_length: Length,
  new_length: Length,
  keepsake: Keepsake,
) with Fs, Disk, FileInfo, FileControl = FakeDisk.new() {
  save(lesson_files(old_length), "out")
  number = max(old_length, new_length) + keepsake.beyond
  name = "out/step-{number.zero_pad(2)}.svg"
  path = if keepsake.kind is :folder { "{name}/notes" } else { name }
  contents: List<u8> = match keepsake.kind {
    :bytes(bytes) => bytes
    :drawing | :folder => concat(["<svg><title>Step {number}</title></svg>"])
    :copied_step => io.read("out/step-01.svg")
  }

  Fs.write_file(path, contents)
  files = lesson_files(new_length)
  save(files, "out")

  var expected = Map.of(files, file => ("out/{file.name}", copy file.contents.bytes))
  expected[path] = contents
  expect Fs.files.keys().sorted() == expected.keys().sorted()
  expect Fs.files == expected
}

fn holds(file: handout.File) -> Bool {
  (io.read_text("out/{file.name}") catch io.Error { reason: :missing, .. } { "" }) == file.contents
}

test "a disk that fills up leaves the old lesson whole"
    with Fs, Disk, FileInfo, FileControl = FakeDisk.new() {
  save(lesson_files(4), "out")
  Fs.free_bytes = 6000
  expect save(lesson_files(9), "out") fails io.Error { reason: :full, .. }
  expect lesson_files(4).all(holds) and io.list_names("out").size == 6
}
