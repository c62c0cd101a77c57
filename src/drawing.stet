// A lesson as the student draws it: at the size that her paper allows, in whole guides or in arcs.
import ./lesson { Lesson }
import ./paper { Paper, is_largest_fit, largest_oa_mm }
import ./petals { Edge }

// How much of the guides is drawn. A whole circle among the pieces is one edge of a full turn.
pub type Pencil = whole_guides | pieces(List<Edge>)

pub type Drawing {
  pub readonly lesson: read Lesson,
  pub readonly paper: Paper,
  pub readonly oa_mm: Int,  // The distance from O to A that the lesson prints.
  pub pencil: Pencil,
}
  claim is_largest_fit(@lesson, @paper, @oa_mm)

// The guides start out whole, since the paper is judged on those even with `--arcs`.
pub fn Drawing.new(lesson: Lesson, paper: Paper) -> Drawing {
  Drawing { lesson, paper, oa_mm: largest_oa_mm(lesson, paper), pencil: :whole_guides }
}
