fn mm(start: Int, end: Int) -> Span { Span { start: start * 1_000_000, end: end * 1_000_000 } }

fn arcs_for(needs: [Span]) -> List<Span> { arcs_of_circle(needs, 300_000_000) }

test "a line is one piece, however far apart its needs are" {
  expect piece_of_line([mm(0, 0), mm(70, 90), mm(-80, -80), mm(75, 76)]) == mm(-88, 98)
}

test "a gap of 20 mm is left, and any less is drawn" {
  expect arcs_for([mm(86, 90), mm(50, 50)]) == [mm(42, 58), mm(78, 98)]
  expect arcs_for([mm(86, 90), Span { start: 50_000_000, end: 50_000_001 }]) == [mm(42, 98)]
}

test "an arc runs on past the place where the circle starts" {
  expect arcs_for([mm(0, 0)]) == [mm(-8, 8)]
  expect arcs_for([mm(10, 10), mm(280, 280)]) == [mm(272, 318)]
  expect arcs_for([mm(10, 10), mm(60, 60), mm(280, 400)]) == [mm(272, 408)]
}

test "a circle with no gap left is whole" {
  expect arcs_for([mm(100, 364)]) == [mm(92, 372)]
  expect arcs_for([mm(100, each(365, 400))]) == [mm(0, 300)]
}

type Start = Int where 0 <= it < 300
data Need { start: Start, length: u8? }

// Goes around a circle of 300 mm, and shades it a millimeter at a time.
fn shade(needs: [Need]) -> List<Bool> {
  var is_drawn = List.filled(300, false)
  for need in needs {
    for at in need.start - 8..need.start + Int(need.length else 0) + 8 {
      is_drawn[at.floor_mod(300)] = true
    }
  }

  List.filled_by(300, at => every first in at - 19..=at {
    any other in first..first + 20 { is_drawn[other.floor_mod(300)] }
  })
}

test "the arcs draw what shading does, and none of it twice" (first: Need, others: List<Need>) {
  needs = [first] + others
  arcs = arcs_for(needs.map(need => mm(need.start, need.start + Int(need.length else 0))))
  var passes = List.filled(300, 0)
  for arc in arcs {
    for at in arc.start / 1_000_000..arc.end / 1_000_000 { passes[at.floor_mod(300)] += 1 }
  }

  expect passes == shade(needs).map(is_drawn => if is_drawn { 1 } else { 0 })
}
