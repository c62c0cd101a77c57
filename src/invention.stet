// Tries many figures, and makes a lesson of the best ornament in any of them.
import random
import ./composition { Design, compose }
import ./crowding { has_crowded_point }
import ./drawing { Drawing }
import ./figure { Figure, first_point }
import ./geometry { circle_through, origin }
import ./growth { add_family, are_legible }
import ./inspection { find_fault, has_spare_guide }
import ./lesson { Lesson, guides_of, is_lesson_of }
import ./paper { a4 }
import ./rules { keeps_the_rules }
import ./symmetry { Symmetry, family_of }
import ./taste { Rim }

pub data BudgetTooSmall { symmetry: Symmetry, least: Int }

pub BudgetTooSmall is Shown {
  fn text(self) -> LogLine { "a symmetry of {@symmetry} needs at least {@least} steps" }
}

// Dividing the circle, drawing one family and inking it take this many steps.
pub table least_budget(symmetry: Symmetry) -> Int {
  4    => 6
  6    => 5
  else => 7
}

pub const usual_attempts = 40

// A figure gets more families than the budget has room for, since trimming drops many.
const spare_families = 3
const max_families = 10

// The least budget has room for one family, and a symmetry of 12 has the longest opening.
pub const most_steps_of_all = least_budget(12) - 1 + max_families

// The same arguments always give the same lesson. It's chosen for A4, whatever paper it's drawn on,
// so that a number stands for one rosette.
pub fn invent(
  symmetry: Symmetry,
  budget: Int,
  seed: Int,
  attempts: Int = usual_attempts,
) -> Lesson {
  claim fails == (budget < least_budget(symmetry))
  claim if succeeds {
    result.symmetry == symmetry and keeps_the_rules(result, budget)
  }

  // Whichever figure wins, the lesson is that figure trimmed for the lesson's own rings.
  claim if succeeds {
    any compose(figure, _, _, _) returned _ { is_lesson_of(result, figure) }
  }

  least = least_budget(symmetry)
  if budget < least { fail BudgetTooSmall { symmetry, least } }

  var rng = random.new(seed)
  rim = Rim.all[rng.below(Rim.all.size)]
  var best = compose(classic_flower(symmetry), budget, rim, edit rng)
    else panic("the classic flower fits the least budget")
  for _ in 0..attempts {
    // The best lesson so far comes from one of the figures tried.
    invariant any compose(tried, _, _, _) returned _ { is_lesson_of(best.lesson, tried) }

    var figure = Figure.new(symmetry)
    for _ in 0..min(budget - least + 1 + spare_families, max_families) {
      add_family(edit figure, edit rng)
    }

    design = compose(figure, budget, rim, edit rng) else continue
    if design.merit > best.merit and is_fit_to_teach(design.lesson) { best = design }
  }

  if find_fault(best.lesson, budget) is some(fault) { panic("the lesson has a fault: {fault}") }
  best.lesson
}

// Growth and trimming don't rule these faults out. They're only looked for in a finished design,
// because refusing one any sooner would shift the random choices after it, and so change sound
// rosettes whose numbers are on handouts.
fn is_fit_to_teach(lesson: Lesson) -> Bool {
  are_legible(guides_of(lesson.steps))
    and not has_crowded_point(Drawing(lesson, a4))
    and not has_spare_guide(lesson)
}

// Circles through the center, about each division. This is the design to beat.
fn classic_flower(symmetry: Symmetry) -> Figure {
  var figure = Figure.new(symmetry)
  if not figure.draw(family_of(circle_through(first_point, origin), symmetry)) {
    panic("the opening finds the flower's centers")
  }

  figure
}
