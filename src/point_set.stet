// Numbers points, and gives coincident ones the same number.
import ./geometry { Point, coincide, tolerance }

pub type PointSet {
  pub readonly points: List<Point> = [],
  by_cell: Map<(Int, Int), List<Size>> = Map(),
}

pub fn PointSet.new() -> PointSet { PointSet {} }

const cell_width = 1e-4

fn cell_of(coordinate: F64) -> Int {
  (coordinate / cell_width).round().to_int() else panic("a point is near O")
}

pub fn PointSet.find(self, point: Point) -> Size? {
  claim if result is some(id) { id < @points.size and coincide(@points[id], point) }

  // A coincident point may lie just over the border of this point's cell.
  for column in cell_of(point.x - tolerance)..=cell_of(point.x + tolerance) {
    for row in cell_of(point.y - tolerance)..=cell_of(point.y + tolerance) {
      ids = @by_cell.get((column, row)) else continue
      for id in ids {
        if coincide(@points[id], point) { return id }
      }
    }
  }

  none
}

// Returns the point's number, which is the next unused one if the point is new.
pub fn PointSet.add(edit self, point: Point) -> Size {
  claim result <= (old @points).size and @points.size == max((old @points).size, result + 1)

  if @find(point) is some(known) { return known }
  id = @points.size
  @points.push(point)
  @by_cell.get_or_insert((cell_of(point.x), cell_of(point.y)), []).push(id)
  id
}
