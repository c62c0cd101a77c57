import ./paper { a4 }
import ./pencil { needed_pieces }
import ./samples { daisy }

// The daisy's pieces are its first circle, its line and six arcs. OA and each radius are 90 mm.
fn is_enough_with_less(index: Int, mm: F64) -> Bool {
  var pieces = needed_pieces(Drawing(daisy(), a4))
  if each(true, false) { pieces[index].start += mm / 90.0 } else { pieces[index].end -= mm / 90.0 }
  is_enough_pencil(pieces, Drawing(daisy(), a4))
}

test "pencil work has to reach both ends of an inked edge" {
  (mm, is_enough) = each((7.99, true), (8.01, false))
  expect is_enough_with_less(each(4..8), mm) == is_enough
}

test "pencil work has to run on 8 mm each way from a point in use" {
  expect not is_enough_with_less(each(2, 3), 0.01)
}

test "the 8 mm of pencil past a point are measured on the student's own paper" {
  pieces = needed_pieces(Drawing(daisy(), a4))
  expect is_enough_pencil(pieces, Drawing(daisy(), 297))
    and not is_enough_pencil(pieces, Drawing(daisy(), 209))
}

test "later pencil work doesn't locate a point" {
  var pieces = needed_pieces(Drawing(daisy(), a4))
  _ = pieces.remove(1)  // Two arcs of the last step also cross where this line meets the circle.
  expect not is_enough_pencil(pieces, Drawing(daisy(), a4))
}
