expect Crease.through(Point(100, 0), 90.0).mirror(Point(130, 7)) == Point(70, 7)
expect Crease.through(Point(0, -50), 0.0).mirror(Point(9, -80)) == Point(9, -20)
expect Crease.through(Point(0, 0), 45.0).mirror(Point(30, 0)) == Point(0, 30)

expect Crease.through(Point(100, 0), 90.0).distance_to(Point(130, 7)) == 30.0
expect Crease.through(Point(100, 0), 270.0).distance_to(Point(130, 7)) == -30.0

test "a mirrored point is within four steps of its true reflection" (
  x: i16,
  y: i16,
  through: i16,
  turn: u16,
) {
  point = Point(Int(x) * 50, Int(y) * 50)
  crease = Crease.through(Point(Int(through) * 30, 0), F64(turn) / 100.0)
  angle = Point(0, 0).angle_to(crease.normal)
  reflection = point.plus(Point.polar(angle, -2.0 * crease.distance_to(point)))
  expect crease.mirror(point).distance_to(reflection) <= 4.0
}
