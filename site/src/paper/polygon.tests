// A square ten thousand steps wide, with its top left corner given in thousands.
fn square(left: Int, top: Int) -> Polygon {
  corners = [(0, 0), (10, 0), (10, 10), (0, 10)]
  Polygon { corners: corners.map(((x, y)) => Point((left + x) * 1000, (top + y) * 1000)) }
}

expect square(0, 0).area() == 1e8
expect square(0, 0).center() == Point(5000, 5000)
expect square(0, 0).contains(Point(1, 9999)) and not square(0, 0).contains(Point(-1, 5000))
expect square(0, 0).contains(Point(10_000, 5)) != square(10, 0).contains(Point(10_000, 5))

expect square(0, 0).overlaps(square(9, 9)) and not square(0, 0).overlaps(square(10, 0))

expect square(0, 0).borders(square(10, 5))
expect not square(0, 0).borders(square(10, 10)) and not square(0, 0).borders(square(11, 0))

test "a way has a spot past each edge that it crosses, but none between two that meet" {
  (edges, from) = (square(0, 0).edges() + square(10, 0).edges(), Point(-5000, 5000))
  expect spots_past_edges(from, Point(25_000, 5000), edges, 0.01).map(spot => spot.x)
    == [5000, 15_000, 25_000]
  expect spots_past_edges(from, Point(-1000, 5000), edges, 0.01).is_empty()
}

test "a mirrored polygon is still clockwise" {
  expect square(0, 0).mirrored(Crease.through(Point(0, 0), 90.0)).area() == 1e8
}

test "a crease splits a polygon in two" {
  halves = square(0, 0).split(Crease.through(Point(7000, 0), 90.0))
  expect halves.near?.area() == 7e7 and halves.far?.area() == 3e7
}

test "a crease along a side cuts off no sliver" {
  halves = square(0, 0).split(Crease.through(Point(9990, 0), 90.0))
  expect halves == Halves { near: square(0, 0), far: none }
}

test "the halves add up to the whole" (x: u8, y: u8, turn: u16) {
  halves = square(0, 0).split(Crease.through(Point(Int(x) * 40, Int(y) * 40), F64(turn)))
  total = (halves.near?.area() else 0.0) + (halves.far?.area() else 0.0)
  expect total == 1e8
}
