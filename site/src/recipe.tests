test "no saved text can make following it panic" (saved: Recipe) { _ = saved.follow() }

expect Recipe { strokes: [Stroke(:jade, :fine, Point(Int.max_value(), 0))] }.follow() is none

expect Recipe { folds: [Fold { crease: Crease.through(Point(0, 0), 0.0), held: [99] }] }.follow()
  is none
