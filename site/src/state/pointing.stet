// Pointing at the pattern, to find that paper in the bud.
import ../ink/core { Berth, berth_of }
import ../paper/point { Point }
import ./inking
import ./squeezing
import ./work

// It's a point on the flat flower.
var origin: Point? = none

// The list of layers stays with a stroke for as long as that's being drawn.
pub live found: Berth? = if @origin is some(at) and not inking.is_drawing {
  berth_of(work.current.paper, at)
} else {
  none
}

pub fn point_at(at: Point) {
  @origin = at
  squeezing.move_on()
}

pub fn stop() { @origin = none }
