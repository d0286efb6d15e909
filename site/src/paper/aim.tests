import ../support/sample_papers { lily_bud, lily_with }

const flat = lily_with([])
const tip = Point(0, -900_000)

fn level(y: Int) -> Crease { Crease.through(Point(0, y), 0.0) }

test "a short pull creases a petal halfway along the drag" {
  expect fold_for_drag(flat, tip, Point(0, -500_000)) == Fold { crease: level(-700_000), held: [1] }
}

test "a pull that's about right, or far too long, folds at the base" {
  expect fold_for_drag(flat, tip, Point(90_000, each(60_000, 900_000))) == flat.tuck(0)
}

test "a slanting pull keeps its slant, and leaves the heart whole" {
  fold = fold_for_drag(flat, tip, Point(600_000, 300_000)) else panic("it starts on the paper")
  expect fold.crease.angle().is_near(-26.6, 0.1)
  expect flat.folded(fold).layers.count(layer => layer.part == :heart) == 1
}

test "a bud that's pulled roughly in half is folded exactly in half" {
  expect fold_for_drag(lily_bud, Point(20_000, -300_000), Point(0, 330_000))?.crease == level(0)
}

test "a ruled crease folds inward, whichever way it's drawn" {
  side = each(-300_000, 300_000)
  fold = fold_for_drag(flat, Point(side, -800_000), Point(-side, -800_000))
  expect fold == Fold { crease: level(-800_000), held: [1] }
}

expect fold_for_drag(flat, Point(900_000, -900_000), Point(700_000, -900_000)) is none

expect fold_for_tap(flat, Point(0, 700_000)) == flat.tuck(3)
expect fold_for_tap(lily_with([3]), Point(0, 0)) is none
