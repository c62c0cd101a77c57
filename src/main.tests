// These tests run the real main on a simulated machine.
import file_details
import server/scenarios { CommandResult, read_file, run_command, write_file }

fn with_tool(scene: fn()) {
  scenarios.run(main, autostart: false, files: [("taken", "a file\n")], scene)
}

test "the command saves the ornament, its steps and the sheet" with scenarios {
  with_tool(() => {
    expect run_command("--symmetry 6 --steps 5 --seed 1 --out out").exit_code == 0
    expect read_file("out/ornament.svg") is some(source) and source.contains("<path")
    expect read_file("out/step-05.svg") is some(last) and last.contains("5. Ink")
    expect read_file("out/step-06.svg") is none and read_file("out/lesson.svg") is not none
  })
}

test "a budget that's too small is refused, with the least that would do" with scenarios {
  with_tool(() => {
    expect run_command("--symmetry 12 --steps {each(6, 0, -1)} --out out") == CommandResult {
      exit_code: 2,
      stderr: "rosette: a symmetry of 12 needs at least 7 steps\n",
    }

    expect read_file("out/ornament.svg") is none
  })
}

test "a symmetry other than 4, 6 or 12 is refused" with scenarios {
  with_tool(() => {
    before = all_files()
    result = run_command("--symmetry {each(0, 5, 8, 24)} --out out")
    expect result.exit_code == 2 and result.stdout == ""
    expect result.stderr.contains("symmetry") and result.stderr.contains("has to be 4, 6 or 12")
    expect all_files() == before
  })
}

test "a folder that can't be made is reported" with scenarios {
  with_tool(() => {
    before = all_files()
    expect run_command("--steps 5 --out taken")
      == CommandResult { exit_code: 1, stderr: "rosette: \"taken\": it isn't a folder\n" }
    expect all_files() == before
  })
}

test "a run without a seed prints one that repeats the lesson" with scenarios {
  with_tool(() => {
    fresh = run_command("--symmetry 4 --steps 6 --out fresh")
    seed = fresh.stdout.cut(':').0.trim_prefix("Rosette ")
    expect run_command("--symmetry 4 --steps 6 --seed {seed} --out again") == fresh
    expect read_file("again/ornament.svg") == read_file("fresh/ornament.svg")
  })
}

test "a longer lesson's last steps are removed, and other files stay" with scenarios {
  with_tool(() => {
    expect run_command("--symmetry 4 --steps 6 --seed 1 --out out").exit_code == 0
    expect read_file("out/step-06.svg") is not none
    write_file("out/step-06-notes.svg", "mine")
    expect run_command("--symmetry 6 --steps 5 --seed 1 --out out").exit_code == 0
    expect read_file("out/step-06.svg") is none and read_file("out/step-06-notes.svg") == "mine"
  })
}

test "the instructor's own step-20.svg isn't taken for part of a lesson" with scenarios {
  with_tool(() => {
    write_file("out/step-20.svg", "<svg>my own drawing</svg>")
    expect run_command("--symmetry 6 --steps 5 --seed 1 --out out").exit_code == 0
    expect read_file("out/step-20.svg") == "<svg>my own drawing</svg>"
  })
}

const own_drawing = """
  <svg xmlns="http://www.w3.org/2000/svg" viewBox="0 0 100 100">
  <title>My own drawing</title>
  <circle cx="50" cy="50" r="40"/>
  </svg>

  """

fn all_files() -> Map<Text, List<u8>> { scenarios.main_host().edit_disk(disk => disk.files) }

fn refusal_for(name: Str) -> CommandResult {
  CommandResult {
    exit_code: 1,
    stderr: "rosette: won't replace out/{name}, which no lesson saved\n",
  }
}

test "a save is refused if the instructor's own drawing has one of its names" with scenarios {
  name = each("ornament.svg", "lesson.svg", "step-02.svg")
  with_tool(() => {
    write_file("out/{name}", own_drawing)
    before = all_files()
    expect run_command("--symmetry 6 --steps 5 --seed 1 --out out") == refusal_for(name)
    expect all_files() == before
  })
}

test "the instructor's step-06.svg stops a lesson of six steps, but not of five" with scenarios {
  with_tool(() => {
    write_file("out/step-06.svg", own_drawing)
    write_file("out/class.txt", "Bring a compass.\n")
    shorter = run_command("--symmetry 6 --steps 5 --seed 1 --out out")
    expect shorter.exit_code == 0 and read_file("out/step-06.svg") == own_drawing

    before = all_files()
    expect run_command("--symmetry 4 --steps 6 --seed 2 --out out") == refusal_for("step-06.svg")
    expect all_files() == before
    expect run_command("--symmetry 6 --steps 5 --seed 1 --out out") == shorter
    expect all_files() == before
  })
}

// As the fake disk counts them. Hiding an old file is one more change.
const changes_to_make_the_folder = 1
const changes_to_stage_a_file = 5

fn kill_disk_after(changes: Int) {
  scenarios.main_host().edit_disk(disk => { disk.failing_changes = [changes] + List.filled(99, 0) })
}

test "if the earlier lesson can't be put back, the message says so" with scenarios {
  with_tool(() => {
    expect run_command("--symmetry 4 --steps 6 --seed 1 --out out").exit_code == 0

    // The disk dies for good once the 7 new files are staged, and 3 of the 8 old ones are hidden.
    kill_disk_after(changes_to_make_the_folder + 7 * changes_to_stage_a_file + 3)
    result = run_command("--symmetry 6 --steps 5 --seed 1 --out out")
    expect all_files().count((path, _) => path.ends_with(".old.saving~")) == 3
    expect read_file("out/lesson.svg") is none and read_file("out/.lesson.svg.old.saving~") != none
    expect result.exit_code == 1 and result.stdout == ""
    expect result.stderr.starts_with("rosette: \"out/")
      and result.stderr.ends_with(
        ", and the folder couldn't be put back as it was, so any earlier lesson may be incomplete. "
          + "Look for its missing files under hidden names that end in .old.saving~\n"
      )
  })
}

test "a save clears away both lessons' hidden files, and leaves the instructor's" with scenarios {
  with_tool(() => {
    write_file("out/.lesson.svg.old.saving~", "<svg")
    write_file("out/.step-09.svg.new.saving~", "<svg")
    write_file("out/class.txt", "Bring a compass.\n")
    expect run_command("--symmetry 6 --steps 5 --seed 1 --out out").exit_code == 0
    expect not all_files().any((path, _) => path.ends_with(".saving~"))
    expect read_file("out/class.txt") == "Bring a compass.\n"
  })
}

fn main_or_chmod() -> u8 {
  if Env.args()[0] != "chmod" { return main() }
  file_details.chmod("{Env.args()[1]}", 0) catch _ { return 1 }
  0
}

test "an old step that can't be read stops a shorter lesson" with scenarios {
  scenarios.run(main_or_chmod, autostart: false, () => {
    expect run_command("--symmetry 4 --steps 6 --seed 1 --out out").exit_code == 0
    before = all_files()
    expect run_command("chmod out/step-06.svg").exit_code == 0
    expect run_command("--symmetry 6 --steps 5 --seed 1 --out out") == CommandResult {
      exit_code: 1,
      stderr: "rosette: out/step-06.svg can't be read, and may be part of an earlier lesson, so nothing was saved\n",
    }

    expect all_files() == before
  })
}

test "a lesson with arcs replaces a longer one without, and the reverse" with scenarios {
  (earlier, later) = each(("", " --arcs"), (" --arcs", ""))
  with_tool(() => {
    expect run_command("--symmetry 6 --steps 5 --seed 1 --out out{later}").exit_code == 0
    fresh = all_files()
    expect run_command("--symmetry 4 --steps 6 --seed 1 --out out{earlier}").exit_code == 0
    expect read_file("out/step-06.svg") is not none
    expect run_command("--symmetry 6 --steps 5 --seed 1 --out out{later}").exit_code == 0
    expect all_files() == fresh
  })
}

test "a lesson with arcs doesn't replace the instructor's own drawing" with scenarios {
  with_tool(() => {
    write_file("out/step-03.svg", own_drawing)
    before = all_files()
    expect run_command("--symmetry 6 --steps 5 --seed 1 --arcs --out out")
      == refusal_for("step-03.svg")
    expect all_files() == before
  })
}

test "paper that's out of range, or isn't whole millimeters, is refused" with scenarios {
  paper = each("99", "421", "A5", "148.5", "0", "-210", "99999999999999999999")
  with_tool(() => {
    before = all_files()
    result = run_command("--symmetry 6 --steps 5 --seed 1 --paper {paper} --out out")
    expect result.exit_code == 2 and result.stdout == "" and result.stderr.contains("paper")
    expect all_files() == before
  })
}
