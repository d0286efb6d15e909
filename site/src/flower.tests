import ./ink/soak { Dwell, stack_at, wetness }
import ./ink/stroke { Dab }
import ./paper/layer { Part }
import ./paper/point { Point }
import ./paper/samples { lily_with }

fn blot(x: Int, y: Int, dwell: Dwell) -> Stroke {
  Stroke { color: :indigo, brush: :fine, dabs: [Dab { at: Point(x, y), dwell }] }
}

// Where a blot near the middle shows, when the top petal and then the bottom one are tucked in.
fn copies_after(dwell: Dwell) -> List<(Part, Point)> {
  var lily = Flower { paper: lily_with([0, 3]) }
  lily.draw(blot(10_000, 20_000, dwell))
  lily.stains[0].copies
    .filter(print => print.depth == print.layer)
    .map(print => (lily.paper.layers[print.layer].part, print.marks[0].at))
}

// The petals' creases are 365,000 above and below the middle.
const bottom_copy = (Part.petal(3), Point(10_000, 710_000))
const top_copy = (Part.petal(0), Point(10_000, -750_000))

expect copies_after(39) == [bottom_copy]
expect copies_after(119) == [bottom_copy, top_copy]
expect copies_after(120) == [bottom_copy, top_copy, (:heart, Point(10_000, 20_000))]

test "a stroke beside the paper leaves nothing" {
  var lily = Flower { paper: lily_with([0]) }
  lily.draw(blot(0, -700_000, 500))
  expect not lily.has_ink()
}

test "an inked flower takes no more folds until it's washed" {
  var lily = Flower(:lily)
  tuck = lily.paper.tuck(0) else panic("it's flat")
  lily.draw(blot(0, 0, 0))
  expect lily.fold(tuck) fails Refusal.inked
  expect lily.dabs_left() == 7999
  lily.wash()
  lily.fold(tuck)
  expect lily.paper.folds == [tuck]
}
