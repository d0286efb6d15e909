const right_side_in = Hinge { fold: 0, crease: Crease.through(Point(100, 0), 90.0) }
const top_down = Hinge { fold: 1, crease: Crease.through(Point(0, 0), 45.0) }

// The order matters, since these two creases aren't at right angles.
expect folded(Point(130, 7), [right_side_in, top_down]) == Point(7, 70)
expect unfolded(Point(7, 70), [right_side_in, top_down]) == Point(130, 7)

test "a layer remembers where it came from and which way it faces" {
  outline = Polygon { corners: [Point(100, 0), Point(150, 10), Point(100, 20)] }
  once = Layer { part: :petal(2), outline }.turned_over(right_side_in)
  twice = once.turned_over(top_down)
  expect once.outline.corners == [Point(100, 20), Point(50, 10), Point(100, 0)]
  expect not once.is_face_up() and twice.is_face_up()
  expect once.flat_outline() == outline and twice.flat_outline() == outline
}
