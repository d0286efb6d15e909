// A place on the table, measured from the middle of the flower, with y pointing down. Places are
// whole numbers, so that folding and unfolding lose nothing to rounding. The grid is far finer than
// a screen: an open flower is two million steps across.
pub data Point { x: Int, y: Int }

// A Point as proofs see it, with no limit on its size.
pub spec data Place { x: Int, y: Int }

pub spec fn Point.place(self) -> Place { Place { x: @x, y: @y } }

pub const middle = Point { x: 0, y: 0 }

pub fn Point.new(x: Int, y: Int) -> Point { Point { x, y } }

pub fn Point.nearest(x: F64, y: F64) -> Point {
  Point(x.round().to_int_clamped(), y.round().to_int_clamped())
}

// The point at this distance from the middle. Angles are in degrees, clockwise from straight up.
pub fn Point.polar(angle: F64, distance: F64) -> Point {
  Point.nearest(distance * angle.to_radians().sin(), -distance * angle.to_radians().cos())
}

pub fn Point.angle_to(self, other: Point) -> F64 {
  F64(other.x - @x).atan2(F64(@y - other.y)).to_degrees()
}

pub fn Point.distance_to(self, other: Point) -> F64 {
  (across, down) = (F64(other.x - @x), F64(other.y - @y))
  (across * across + down * down).sqrt()
}

pub spec fn is_within(place: Place, center: Place, radius: Int) -> Bool {
  opaque

  (across, down) = (place.x - center.x, place.y - center.y)
  across * across + down * down <= radius * radius
}

pub fn Point.is_within(self, center: Point, radius: Int) -> Bool {
  claim result == is_within(@place(), center.place(), radius)

  (across, down) = (@x - center.x, @y - center.y)
  across * across + down * down <= radius * radius
}

pub fn Point.distance_to_segment(self, from: Point, to: Point) -> F64 {
  if from == to { return @distance_to(from) }
  (across, down) = (to.x - from.x, to.y - from.y)
  share = F64((@x - from.x) * across + (@y - from.y) * down) / F64(across * across + down * down)
  @distance_to(from.toward(to, share.clamp(0.0, 1.0)))
}

pub fn Point.plus(self, other: Point) -> Point { Point(@x + other.x, @y + other.y) }

// The point that's this share of the way to the other.
pub fn Point.toward(self, other: Point, share: F64) -> Point {
  @plus(Point.nearest(F64(other.x - @x) * share, F64(other.y - @y) * share))
}

expect Point.polar(0.0, 10.0) == Point(0, -10)
expect Point.polar(90.0, 10.0) == Point(10, 0)
expect Point(1, 1).angle_to(Point(5, 1)) == 90.0
expect Point(1, 1).distance_to(Point(4, 5)) == 5.0
expect Point(10, 0).toward(Point(20, 40), 0.25) == Point(13, 10)
expect Point(5, 3).distance_to_segment(Point(0, 0), Point(10, 0)) == 3.0
expect Point(14, 3).distance_to_segment(Point(0, 0), Point(10, 0)) == 5.0
