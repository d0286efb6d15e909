import ./crease { Crease }
import ./layer { Layer }
import ./point { Point }
import ./polygon { Polygon }

pub const flower_radius = 1_000_000.0

// From the middle to the base of a petal. A petal is less than twice this long, so one that's
// folded in stops short of the crease opposite.
pub const heart_radius = 365_000.0

const corners_per_side = 12

// The flowers that can be cut. `belly` and `shoulder` shape a petal's curve: they pull it out from
// its midrib near the base and near the tip.
pub table Species | label: Str | petals: Int | belly: F64 | shoulder: F64 {
  lily            | "Lily"     | 6           | 315_000.0  | 165_000.0
  lotus           | "Lotus"    | 8           | 228_000.0  | 205_000.0
  star            | "Star"     | 12          | 146_000.0  | 110_000.0
  blossom         | "Blossom"  | 5           | 330_000.0  | 310_000.0
}

// The direction that a petal points in.
pub fn Species.angle(self, petal: Int) -> F64 { 360.0 * F64(petal) / F64(@petals) }

// The two corners of the heart between which a petal is attached.
pub fn Species.base(self, petal: Int) -> (Point, Point) {
  (@corner_before(petal), @corner_before((petal + 1) % @petals))
}

pub fn Species.base_crease(self, petal: Int) -> Crease {
  Crease.through(Point.polar(@angle(petal), heart_radius), @angle(petal))
}

// The flat flower: its heart, and then each petal.
pub fn Species.cut_out(self) -> List<Layer> {
  claim every layer in result { layer.hinges.is_empty() }

  heart = Polygon { corners: List.filled_by(@petals, petal => @corner_before(petal)) }
  var layers: List<Layer> = [Layer { part: :heart, outline: heart }]
  for petal in 0..@petals {
    layers.push(Layer { part: :petal(petal), outline: @petal_outline(petal) })
  }

  layers
}

fn Species.corner_before(self, petal: Int) -> Point {
  half_turn = @angle(1) / 2.0
  Point.polar(@angle(petal) - half_turn, heart_radius / half_turn.to_radians().cos())
}

fn Species.petal_outline(self, petal: Int) -> Polygon {
  (left, right) = @base(petal)
  var corners: List<Point> = [left]
  for step in 1..=corners_per_side { corners.push(@on_edge(petal, step, -90.0)) }
  for step in reverse 1..corners_per_side { corners.push(@on_edge(petal, step, 90.0)) }
  corners.push(right)
  Polygon { corners }
}

// A point on the curve from a petal's base to its tip. `side` is the turn from the midrib.
fn Species.on_edge(self, petal: Int, step: Int, side: F64) -> Point {
  share = F64(step) / F64(corners_per_side)
  (left, right) = @base(petal)
  width = bezier(left.distance_to(right) / 2.0, @belly, @shoulder, 0.0, share)
  reach = bezier(heart_radius, 580_000.0, 860_000.0, flower_radius, share)
  Point.polar(@angle(petal), reach).plus(Point.polar(@angle(petal) + side, width))
}

fn bezier(start: F64, first: F64, second: F64, end: F64, share: F64) -> F64 {
  rest = 1.0 - share
  rest.powi(3) * start + 3.0 * rest * share * (rest * first + share * second) + share.powi(3) * end
}
