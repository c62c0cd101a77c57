import ./figure { first_point }
import ./geometry { Curve, circle_through }
import ./petals { find_petals }
import ./samples { daisy, silhouette_of }
import ./symmetry { family_of }

test "a disc, a flower and a square are plates, each with its own rim" {
  (plate, rim) = each(
    (daisy().rings[0], Rim.round),
    (silhouette_of(circle_through(first_point, origin), 6), Rim.lobed),
    (silhouette_of(:line(first_point, first_point.perpendicular()), 4), Rim.pointed),
  )
  expect is_fit_for_plate(plate) and rim_of(plate) == rim
}

test "a twelve-sided polygon is too blunt for a plate" {
  sides = family_of(:line(first_point, first_point.perpendicular()), 12)
  middle = find_petals(sides).first_where(petal => petal.edges.size == 12) else panic("no polygon")
  expect not is_fit_for_plate(Ring.new(middle, 12))
}
