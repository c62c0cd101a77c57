// rosette --symmetry N --steps N [--seed N] [--paper N] [--arcs] [--out FOLDER]
import cli
import io
import ./composition { compose }
import ./drawing { Drawing }
import ./handout
import ./invention { invent }
import ./lesson { is_lesson_of }
import ./palette { palette_for }
import ./paper { Paper, a4 }
import ./paper_check { fault_on_paper }
import ./pencil { needed_pieces }
import ./rules { can_be_drawn_on, has_enough_pencil, keeps_the_rules }
import ./saving { save }
import ./symmetry { Symmetry }
import ./wording

// Invents a rosette for compass and straightedge, and saves it with a lesson on how to draw it.
data Options {
  symmetry: Symmetry = 6,  // 4, 6 or 12
  steps: Int = 10,         // the most steps that the lesson may take, including the inking
  seed: Int?,              // repeats an earlier rosette; without it, each run invents a new one
  paper: Paper = a4,       // the sheet's shorter side, in whole millimeters
  arcs: Bool,              // draw only the parts of the guides that are needed
  out: cli.File,           // the folder to save the pictures in
}

Options is cli.Cli { out as "-o --out FOLDER" }

// Short enough to copy from a printed sheet.
const fresh_seeds = 1_000_000

fn main() -> u8 {
  options = cli.read<Options>("rosette") catch e { return cli.report(e) }
  seed = options.seed else Random.below(fresh_seeds)
  lesson = invent(options.symmetry, options.steps, seed) catch e {
    return io.report(2, "rosette: {e}")
  }

  var drawing = Drawing(lesson, options.paper)
  if fault_on_paper(drawing) is some(fault) {
    return io.report(2, "rosette: {fault.explain(drawing, seed)}")
  }

  if options.arcs { drawing.pencil = :pieces(needed_pieces(drawing)) }

  title = wording.title(lesson, options.steps, seed)
  files = handout.files_of(drawing, palette_for(seed), title)
  save(files, options.out.path()) catch e { return io.report(1, e.message("rosette")) }

  Console.print(wording.summary(drawing, title))
  0
}

// The paper has no say in which rosette a number stands for.
claim before invent(symmetry, budget, seed, attempts) {
  any cli.read<Options>(_, _, _, _, _) returned options {
    symmetry == options.symmetry
      and budget == options.steps
      and (options.seed is none or options.seed == seed)
      and attempts == invention.usual_attempts
  }
}

// The title has the budget and the seed that repeat the lesson.
claim before wording.title(_, budget, seed) {
  any invent(_, used_budget, used_seed, _) returned _ {
    budget == used_budget and seed == used_seed
  }
}

// The lesson that's drawn is the one that the search found, traced from one of its figures.
claim before handout.files_of(drawing, _, _) {
  (any invent(_, _, _, _) returned invented { identical(drawing.lesson, invented) })
    and any compose(figure, _, _, _) returned _ { is_lesson_of(drawing.lesson, figure) }
}

// It's what the instructor asked for, and a student can follow it on her paper.
claim before handout.files_of(drawing, _, _) {
  any cli.read<Options>(_, _, _, _, _) returned options {
    drawing.lesson.symmetry == options.symmetry
      and keeps_the_rules(drawing.lesson, options.steps)
      and drawing.paper == options.paper
      and can_be_drawn_on(drawing.lesson, drawing.paper)
      and match drawing.pencil {
        :whole_guides => not options.arcs
        :pieces(pieces) => options.arcs and has_enough_pencil(drawing.lesson, drawing.paper, pieces)
      }
  }
}

// Nothing is saved but the files made from that drawing.
claim before save(files, _) {
  any handout.files_of(_, _, _) returned made { files == made }
}

claim never uses files except [save]

// The printed words are for the same drawing, and only come once its pictures are saved.
claim before wording.summary(drawing, _) {
  save returned _
    and any handout.files_of(pictured, _, _) returned _ { identical(drawing, pictured) }
}
