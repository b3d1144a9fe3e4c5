// A quantity that's known at some points, such as the air temperature between readings.

pub data Point { x: F64, y: F64 }

// The points have to be in order of x.
pub data Curve { points: List<Point> } where points.size > 0

// Follows a straight line between two points, and stays level before the first and after the last.
pub fn Curve.at(self, x: F64) -> F64 {
  passed = @points.partition_point(point => point.x <= x)
  if passed == 0 { return @points[0].y }
  before = @points[passed - 1]
  after = @points.get(passed) else return before.y
  before.y + (after.y - before.y) * ((x - before.x) / (after.x - before.x))
}

test "a curve joins its points, and is level outside them" {
  curve = Curve {
    points: [Point { x: 0.0, y: 10.0 }, Point { x: 4.0, y: 30.0 }, Point { x: 6.0, y: 20.0 }],
  }

  xs = [-1.0, 0.0, 1.0, 4.0, 5.0, 6.0, 99.0]
  expect xs.map(x => curve.at(x)) == [10.0, 10.0, 15.0, 30.0, 25.0, 20.0, 20.0]
}

test "one point is a constant" {
  expect Curve { points: [Point { x: 3.0, y: 7.0 }] }.at(each(0.0, 3.0, 9.0)) == 7.0
}
