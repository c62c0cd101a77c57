// How much of one guide is drawn, given where it's needed. Lengths are along the guide, on paper,
// in whole nanometers, so that the claims are exact.

pub const nm_per_mm = 1_000_000

// The pencil runs on this far each way past whatever is needed.
const run_on = 8 * nm_per_mm

// It isn't worth lifting the compass for less than this.
const min_gap = 20 * nm_per_mm

pub data Span { start: Int, end: Int }

// A line is one piece.
pub fn piece_of_line(needs: [Span]) -> Span {
  require not needs.is_empty()

  claim every need in needs { runs_on_past(result, need.start, need.end) }
  claim any need in needs { result.start == need.start - 8_000_000 }
  claim any need in needs { result.end == need.end + 8_000_000 }

  var start = needs[0].start, end = needs[0].end
  for need in needs {
    start = min(start, need.start)
    end = max(end, need.end)
  }

  Span { start: start - run_on, end: end + run_on }
}

// `around` is the circle's circumference. A need starts in the first turn, and may run into the
// second. A whole circle is one arc.
pub fn arcs_of_circle(needs: [Span], around: Int) -> List<Span> {
  require not needs.is_empty()
  require needs.all(need => 0 <= need.start < around and 0 <= need.end - need.start <= around)

  claim result == [Span { start: 0, end: around }] or every need in needs {
    any arc in result {
      runs_on_past(arc, need.start, need.end)
        or runs_on_past(arc, need.start + around, need.end + around)
    }
  }

  // The student never draws any part of a stretch that she could have left out.
  claim every stretch: Span {
    if is_spare(stretch.start, stretch.end, needs, around) {
      every arc in result { arc.end <= stretch.start or stretch.end <= arc.start }
    }
  }

  // This goes once around the circle, and ends where the pencil runs on farthest.
  gaps = gaps_from(piece_of_line(needs).end - around, needs)
  if gaps.is_empty() { return [Span { start: 0, end: around }] }
  arcs = List.filled_by(gaps.size, at => Span {
    start: gaps[at].end,
    end: if at + 1 < gaps.size { gaps[at + 1].start } else { gaps[0].start + around },
  })

  // A need lies on the arc that follows the last gap before it.
  prove every need in needs {
    if gaps.find_last_where(gap => gap.end < need.start) is some(at) {
      runs_on_past(arcs[at], need.start, need.end)
    } else {
      runs_on_past(arcs[arcs.size - 1], need.start + around, need.end + around)
    }
  }

  arcs
}

spec fn runs_on_past(piece: Span, start: Int, end: Int) -> Bool {
  piece.start <= start - 8_000_000 and end + 8_000_000 <= piece.end
}

// The stretch is at least 20 mm long, and stays 8 mm from every need, in any turn that's near.
spec fn is_spare(start: Int, end: Int, needs: [Span], around: Int) -> Bool {
  is_clear(start - 2 * around, end - 2 * around, needs)
    and is_clear(start - around, end - around, needs)
    and is_clear(start, end, needs)
    and is_clear(start + around, end + around, needs)
    and is_clear(start + 2 * around, end + 2 * around, needs)
}

spec fn is_clear(start: Int, end: Int, needs: [Span]) -> Bool {
  end - start >= 20_000_000 and every need in needs {
    end <= need.start - 8_000_000 or need.end + 8_000_000 <= start
  }
}

// What's left undrawn between this position and the last need, in order.
fn gaps_from(from: Int, needs: [Span]) -> List<Span> {
  proved require every need in needs { need.start <= need.end }

  claim are_gaps(result, from, needs)
  claim every need in needs { has_every_gap(result, from, need.end, needs) }

  var gaps = List<Span>(), reached = from
  sorted = needs.sorted_by(need => need.start)
  for index, need in sorted {
    invariant from <= reached and every done in sorted[..index] { done.end + run_on <= reached }
    invariant are_gaps(gaps, from, needs) and every gap in gaps { gap.end < reached }
    invariant has_every_gap(gaps, from, reached, needs)

    gap = Span { start: reached, end: need.start - run_on }
    if gap.end - gap.start >= min_gap { gaps.push(gap) }
    reached = max(reached, need.end + run_on)
  }

  gaps
}

spec fn are_gaps(gaps: [Span], from: Int, needs: [Span]) -> Bool {
  every at, gap in gaps {
    from <= gap.start
      and is_clear(gap.start, gap.end, needs)
      and (any need in needs { gap.end == need.start - 8_000_000 })
      and every earlier in gaps[..at] { earlier.end < gap.start }
  }
}

spec fn has_every_gap(gaps: [Span], from: Int, to: Int, needs: [Span]) -> Bool {
  every start: Int, end: Int {
    if from <= start < to and is_clear(start, end, needs) {
      any gap in gaps { gap.start <= start and end <= gap.end }
    }
  }
}
