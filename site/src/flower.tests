import ./ink/soak { Dwell, stack_at, wetness }
import ./ink/stroke { Dab }
import ./paper/layer { Part }
import ./paper/point { Point }
import ./paper/samples { lily_with }

fn blot(x: Int, y: Int, dwell: Dwell) -> Stroke {
  Stroke { color: :indigo, brush: :fine, dabs: [Dab { at: Point(x, y), dwell }] }
}

// Where a blot near the middle shows, when the top petal and then the bottom one are tucked in.
fn copies_after(dwell: Dwell) -> List<(Part, Point)> {
  var lily = Flower { paper: lily_with([0, 3]) }
  lily.draw(blot(10_000, 20_000, dwell))
  lily.stains[0].copies
    .filter(print => print.depth == print.layer)
    .map(print => (lily.paper.layers[print.layer].part, print.marks[0].at))
}

// The petals' creases are 365,000 above and below the middle.
const bottom_copy = (Part.petal(3), Point(10_000, 710_000))
const top_copy = (Part.petal(0), Point(10_000, -750_000))

expect copies_after(19) == [bottom_copy]
expect copies_after(59) == [bottom_copy, top_copy]
expect copies_after(60) == [bottom_copy, top_copy, (:heart, Point(10_000, 20_000))]

test "a stroke beside the paper leaves nothing" {
  var lily = Flower { paper: lily_with([0]) }
  lily.draw(blot(0, -700_000, 500))
  expect not lily.has_ink()
}

test "a blot that's centered just off the paper still soaks into its edge" {
  var lily = Flower { paper: lily_with([0]) }
  lily.draw(blot(0, -370_000, 500))
  expect lily.stains[0].copies.map(print => print.depth) == [0, 1]
}

test "an inked flower takes no more folds until it's washed" {
  var lily = Flower(:lily)
  tuck = lily.paper.tuck(0) else panic("it's flat")
  lily.draw(blot(0, 0, 0))
  expect lily.fold(tuck) fails Refusal.inked
  expect lily.dabs_left() == 7999
  lily.wash()
  lily.fold(tuck)
  expect lily.paper.folds == [tuck]
}
