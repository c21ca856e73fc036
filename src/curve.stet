// Reads a value from a table of points that are joined by straight lines.

// `point` gives a row's x and y, and x rises from row to row. The curve is level beyond its ends.
pub fn value_at<Row>(rows: [Row], x: F64, point: fn(Row) -> (F64, F64)) -> F64 {
  require rows.size > 0

  next = rows.partition_point(row => point(row).0 <= x)
  if next == 0 { return point(rows[0]).1 }
  (low_x, low_y) = point(rows[next - 1])
  if next == rows.size { return low_y }
  (high_x, high_y) = point(rows[next])
  low_y + (high_y - low_y) * (x - low_x) / (high_x - low_x)
}

test "a curve is straight between its points, and level beyond them" {
  points = [(1.0, 10.0), (3.0, 20.0), (4.0, 0.0)]
  values = [0.0, 1.0, 2.0, 3.0, 3.25, 4.0, 9.0].map(x => value_at(points, x, point => point))
  expect values == [10.0, 10.0, 15.0, 20.0, 15.0, 0.0, 0.0]
}
