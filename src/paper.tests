import ./figure { first_point }
import ./geometry { origin, unit_at }
import ./samples { daisy, silhouette_of }
import ./symmetry { Symmetry, family_of }

test "the distance from O to A is rounded down, but not for a rounding error" {
  (paper, reach, oa_mm) = each<(Paper, F64, Int)>(
    (210, 1.0, 90),
    (210, 1.0 + 1e-12, 90),
    (210, 3.0.sqrt(), 51),
    (210, 2.05, 43),
    (148, 1.0 + 1e-12, 59),
    (127, 3.0.sqrt(), 28),  // That's 48.497 mm, so the half millimeter counts.
    (126, 3.0.sqrt(), 27),
    (127, 1.94, 25),
    (100, 2.05, 17),
    (420, 2.0, 97),
    (115, 2.0 * 15.0.to_radians().cos(), 21),  // 22 would be 0.0007 mm into the margin.
    (210, 90.0007 / 50.0, 50),                 // A4 has always allowed that much.
  )
  var wide_plate = daisy(), far_center = daisy(), far_mark = daisy()
  wide_plate.rings[0].petals[0].edges[0].curve = :circle(origin, reach)
  far_center.steps[3].strokes[3].from = first_point * reach
  far_mark.steps[3].strokes[3].to = first_point * reach
  expect [wide_plate, far_center, far_mark].map(lesson => largest_oa_mm(lesson, paper))
    == [oa_mm, oa_mm, oa_mm]
}

test "a wide circle shrinks the lesson until the compass can draw it" {
  var lesson = daisy()
  lesson.steps[3].strokes[3].curve = :circle(origin, 3.0.sqrt())
  expect largest_oa_mm(lesson, each<Paper>(210, 297, 420)) == 57
}

test "larger paper gives a larger daisy, until the compass is fully open" {
  paper = each(100..=420)
  expect largest_oa_mm(daisy(), paper) == min((paper - 30) / 2, 100)
}

// The daisy, on the silhouette of a family of circles. That reaches `offset + radius` from O.
fn on_lobed_plate(symmetry: Symmetry, angle: F64, offset: F64, radius: F64) -> Lesson {
  var lesson = daisy()
  lesson.rings[0] = silhouette_of(:circle(unit_at(angle) * offset, radius), symmetry)
  lesson
}

test "lobes that would just pass 90 mm shrink the lesson" {
  expect largest_oa_mm(on_lobed_plate(4, 0.3, 0.75, 0.75002), a4) == 59
}

test "a plate's radius is that of its farthest point" (symmetry: Symmetry, angle: u8, size: u8) {
  offset = 0.5 + F64(size) / 700.0
  lesson = on_lobed_plate(symmetry, F64(angle).to_radians(), offset, 1.25 * offset)
  expect ornament_radius(lesson).is_near(2.25 * offset, 1e-9)
}
