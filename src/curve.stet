// Reads between the points of a measured curve.

// Returns the curve's height at `at`, on a straight line between the two nearest points. Past
// either end, it keeps that end's height. The points' `x` must rise.
pub fn interpolate<T>(points: [T], at: F64, x: fn(T) -> F64, y: fn(T) -> F64) -> F64 {
  require points.size > 0

  next = points.partition_point(point => x(point) <= at)
  if next == 0 { return y(points[0]) }
  if next == points.size { return y(points[next - 1]) }

  left = points[next - 1]
  right = points[next]
  y(left) + (y(right) - y(left)) * (at - x(left)) / (x(right) - x(left))
}

test "a curve is straight between its points, and level past its ends" {
  points: List<(F64, F64)> = [(1.0, 10.0), (3.0, 20.0), (4.0, 0.0)]
  places: List<F64> = [0.0, 1.0, 2.0, 3.0, 3.75, 4.0, 9.0]
  heights = places.map(at => interpolate(points, at, point => point.0, point => point.1))
  expect heights == [10.0, 10.0, 15.0, 20.0, 5.0, 0.0, 0.0]
}
