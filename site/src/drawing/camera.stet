import ../paper/paper { Paper }
import ../paper/point { Point, middle }
import ../paper/polygon { Bounds, Polygon }
import ../paper/species { flower_radius }

// The square of the table that's in view. `reach` is from its center to its sides.
pub data Camera { center: Point, reach: F64 }

pub const whole_flower = Camera { center: middle, reach: flower_radius * 1.12 }

// A view that's widened leaves this much beyond the paper.
const margin = 250_000

// The style sheet keeps buttons off the middle 88% of the stage, and this leaves some room.
const clear_share = 0.85

// A box over the view, in shares of its width and height.
pub data Cover { left: F64, top: F64, right: F64, bottom: F64 }

// A close look at folded paper, which fills this share of the view.
pub fn Camera.close_on(sheet: Paper, share: F64) -> Camera {
  framing(Bounds.around(sheet.layers.flat_map(layer => layer.outline.corners)), share)
}

// This view if it shows all of the box, or else one that shows both.
pub fn Camera.widened_for(self, box: Bounds) -> Camera {
  if @bounds().holds(box) { self } else { framing(@bounds().joined(box, room: margin), 1.0) }
}

// This view, or a more distant one if some of the paper in it would be under the cover.
pub fn Camera.clear_of(self, cover: Cover, paper: [Polygon]) -> Camera {
  corners = [@point_at(cover.left, cover.top), @point_at(cover.right, cover.bottom)]
  hidden = Bounds.around(corners).outline()
  if not paper.any(outline => outline.overlaps(hidden)) { return self }
  Camera { ..self, reach: @reach / clear_share }
}

fn framing(box: Bounds, share: F64) -> Camera {
  Camera {
    center: Point((box.left + box.right) / 2, (box.top + box.bottom) / 2),
    reach: F64(max(box.right - box.left, box.bottom - box.top)) / 2.0 / share,
  }
}

pub fn Camera.bounds(self) -> Bounds {
  half = @reach.to_int_clamped()
  Bounds.around([@center.plus(Point(-half, -half)), @center.plus(Point(half, half))])
}

pub fn Camera.view_box(self) -> Text {
  box = @bounds()
  "{box.left} {box.top} {box.right - box.left} {box.bottom - box.top}"
}

// The point that's these shares of the way across and down the view.
pub fn Camera.point_at(self, across: F64, down: F64) -> Point {
  @center.plus(Point.nearest((2.0 * across - 1.0) * @reach, (2.0 * down - 1.0) * @reach))
}

pub fn Camera.percents_of(self, at: Point) -> (F64, F64) {
  (50.0 + 50.0 * F64(at.x - @center.x) / @reach, 50.0 + 50.0 * F64(at.y - @center.y) / @reach)
}

pub fn Camera.glided_toward(self, goal: Camera, milliseconds: F64) -> Camera {
  if @center.distance_to(goal.center) + (@reach - goal.reach).abs() < 3000.0 { return goal }
  share = 1.0 - (milliseconds / -130.0).exp()
  Camera {
    center: @center.toward(goal.center, share),
    reach: @reach + (goal.reach - @reach) * share,
  }
}

expect Camera { center: Point(100, 0), reach: 50.0 }.point_at(1.0, 0.25) == Point(150, -25)
expect Camera { center: Point(100, 0), reach: 50.0 }.percents_of(Point(150, -25)) == (100.0, 25.0)

test "a view is widened only for what's beyond its edge" {
  expect whole_flower.widened_for(whole_flower.bounds()) == whole_flower
  expect whole_flower.widened_for(Bounds.around([Point(-1_120_002, 0)])).view_box()
    == "-1370002 -1245001 2490002 2490002"
}
