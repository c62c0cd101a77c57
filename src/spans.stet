// How much of one guide is drawn, given where it's needed. Lengths are along the guide, on paper,
// in whole nanometers, so that the claims are exact.

pub const per_mm = 1_000_000

// The pencil runs on this far each way past whatever is needed.
const run_on = 8 * per_mm

// It isn't worth lifting the compass for less than this.
const min_gap = 20 * per_mm

pub data Span { start: Int, end: Int }

// A line is one piece.
pub fn piece_of_line(needs: [Span]) -> Span {
  require not needs.is_empty()

  var start = needs[0].start, end = needs[0].end
  for need in needs {
    start = min(start, need.start)
    end = max(end, need.end)
  }

  Span { start: start - run_on, end: end + run_on }
}

// `around` is the circle's circumference. A need starts in the first turn, and may run into the
// second. A whole circle is one arc.
pub fn arcs_of_circle(needs: [Span], around: Int) -> List<Span> {
  require not needs.is_empty()
  require needs.all(need => 0 <= need.start < around and need.start <= need.end)

  gaps = gaps_in_circle(needs, around)
  if gaps.is_empty() { return [Span { start: 0, end: around }] }
  List.filled_by(gaps.size, at => Span {
    start: gaps[at].end,
    end: if at + 1 < gaps.size { gaps[at + 1].start } else { gaps[0].start + around },
  })
}

// Goes once around the circle, ending where the pencil runs on farthest.
fn gaps_in_circle(needs: [Span], around: Int) -> List<Span> {
  var gaps = List<Span>(), reached = piece_of_line(needs).end - around
  for need in needs.sorted_by(need => need.start) {
    gap = Span { start: reached, end: need.start - run_on }
    if gap.end - gap.start >= min_gap { gaps.push(gap) }
    reached = max(reached, need.end + run_on)
  }

  gaps
}
