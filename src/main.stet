// rosette --symmetry N --steps N [--seed N] [--out FOLDER]
import cli
import io
import ./invention { invent }
import ./ornament
import ./svg
import ./symmetry { Symmetry }
import ./wording

// Invents a rosette for compass and straightedge, and saves it with a lesson on how to draw it.
data Options {
  symmetry: Symmetry = 6,  // 4, 6 or 12
  steps: Int = 10,         // the most steps that the lesson may take, including the inking
  seed: Int?,              // repeats an earlier rosette; without it, each run invents a new one
  out: cli.File,           // the folder to save the pictures in
}

Options is cli.Cli { out as "-o --out FOLDER" }

// Short enough to copy from a printed sheet.
const fresh_seeds = 1_000_000

fn main() -> u8 {
  options = cli.read<Options>("rosette") catch e { return cli.report(e) }
  seed = options.seed else Random.below(fresh_seeds)
  lesson = invent(options.symmetry, options.steps, seed) catch e {
    return io.report(2, "rosette: a symmetry of {options.symmetry} needs at least {e.least} steps")
  }

  folder = options.out.path()
  picture = ornament.picture(lesson, ornament.palette_for(seed))
  {
    io.make_folders(folder)
    io.save(
      "{folder}/ornament.svg",
      svg.document("Rosette", 1000, 1000, svg.framed(0, 0, 1000, picture)),
    )
  } catch e {
    return io.report(1, "rosette: {e}")
  }

  Console.print(wording.summary(lesson, wording.title(lesson, options.steps, seed)).trim_end())
  0
}
