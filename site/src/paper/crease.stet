import ./point { Place, Point, middle }

pub const normal_length = 10_000

// A straight line to fold along: the points where x * normal.x + y * normal.y == offset. The normal
// points to the side that's lifted.
pub data Crease { normal: Point, offset: Int } where normal.x != 0 or normal.y != 0

// The crease through a point, which lifts the paper that lies toward this angle.
pub fn Crease.through(point: Point, angle: F64) -> Crease {
  normal = Point.polar(angle, F64(normal_length))
  Crease { normal, offset: point.x * normal.x + point.y * normal.y }
}

// How far a point is from the crease. It's negative on the side that stays down.
pub fn Crease.distance_to(self, point: Point) -> F64 {
  length = F64(@normal.x * @normal.x + @normal.y * @normal.y).sqrt()
  F64(point.x * @normal.x + point.y * @normal.y - @offset) / length
}

// The direction of the side that's lifted.
pub fn Crease.angle(self) -> F64 { middle.angle_to(@normal) }

pub fn Crease.nearest_to(self, point: Point) -> Point {
  point.plus(Point.polar(@angle(), -@distance_to(point)))
}

// Where a point lands when it's folded over this crease, or opened again.
//
// Rounding a true reflection would let a point creep each time that it's folded. Instead, the grid
// is divided into lanes that cross the crease at right angles, and each lane is turned end for end.
// That's within a few grid steps of the true reflection, and doing it twice changes nothing at all.
pub fn Crease.mirror(self, point: Point) -> Point {
  claim result.place() == @image(point.place())

  if @normal.x.abs() >= @normal.y.abs() { return mirror_in_lane(point, @normal, @offset) }
  transposed(mirror_in_lane(transposed(point), transposed(@normal), @offset))
}

fn mirror_in_lane(point: Point, normal: Point, offset: Int) -> Point {
  require normal.x != 0
  claim result.place() == image_in_lane(point.place(), normal.x, normal.y, offset)

  lane = point.y - rise(point.x, normal)
  x = twice_crossing(lane, normal, offset) - point.x
  Point(x, lane + rise(x, normal))
}

// How much a lane has climbed by the time it gets to x.
fn rise(x: Int, normal: Point) -> Int { x * normal.y / normal.x }

// Twice the x at which a lane meets the crease.
fn twice_crossing(lane: Int, normal: Point, offset: Int) -> Int {
  2 * normal.x * (offset - normal.y * lane) / (normal.x * normal.x + normal.y * normal.y)
}

fn transposed(point: Point) -> Point { Point(point.y, point.x) }

// What `mirror` works out, for claims to use.
pub spec fn Crease.image(self, place: Place) -> Place {
  opaque

  if @normal.x.abs() >= @normal.y.abs() {
    return image_in_lane(place, @normal.x, @normal.y, @offset)
  }

  image = image_in_lane(Place { x: place.y, y: place.x }, @normal.y, @normal.x, @offset)
  Place { x: image.y, y: image.x }
}

spec fn image_in_lane(place: Place, run: Int, climb: Int, offset: Int) -> Place {
  require run != 0

  lane = place.y - place.x * climb / run
  x = 2 * run * (offset - climb * lane) / (run * run + climb * climb) - place.x
  Place { x, y: lane + x * climb / run }
}

proof fn lanes_turn_back(place: Place, run: Int, climb: Int, offset: Int) {
  require run != 0
  claim image_in_lane(image_in_lane(place, run, climb, offset), run, climb, offset) == place
}

pub proof fn mirroring_twice_changes_nothing(crease: Crease, place: Place) {
  claim crease.image(crease.image(place)) == place

  if crease.normal.x.abs() >= crease.normal.y.abs() {
    lanes_turn_back(place, crease.normal.x, crease.normal.y, crease.offset)
  } else {
    // Steep lanes are the same case, with x and y swapped.
    lanes_turn_back(
      Place { x: place.y, y: place.x },
      crease.normal.y,
      crease.normal.x,
      crease.offset,
    )
  }
}

// A true reflection moves a point back along the normal, by twice its distance beyond the crease.
// Everything here is multiplied by the normal's length squared, to keep to whole numbers.
pub proof fn a_fold_is_a_mirror(crease: Crease, place: Place) {
  spec normal = crease.normal
  spec scale = normal.x * normal.x + normal.y * normal.y
  spec beyond = place.x * normal.x + place.y * normal.y - crease.offset
  spec image = crease.image(place)

  // It's within four steps each way.
  claim ((image.x - place.x) * scale + 2 * beyond * normal.x).abs() <= 4 * scale
  claim ((image.y - place.y) * scale + 2 * beyond * normal.y).abs() <= 4 * scale

  if normal.x.abs() >= normal.y.abs() {
    lanes_reflect(place, normal.x, normal.y, crease.offset)
  } else {
    lanes_reflect(Place { x: place.y, y: place.x }, normal.y, normal.x, crease.offset)
  }
}

proof fn lanes_reflect(place: Place, run: Int, climb: Int, offset: Int) {
  require run != 0 and climb.abs() <= run.abs()

  spec scale = run * run + climb * climb
  spec beyond = place.x * run + place.y * climb - offset
  spec image = image_in_lane(place, run, climb, offset)
  claim ((image.x - place.x) * scale + 2 * beyond * run).abs() <= 4 * scale
  claim ((image.y - place.y) * scale + 2 * beyond * climb).abs() <= 4 * scale

  // All of the error comes from what three divisions leave over.
  entering = place.x * climb % run
  crossing = 2 * run * (offset - climb * (place.y - place.x * climb / run)) % scale
  leaving = image.x * climb % run
  error_x = (image.x - place.x) * scale + 2 * beyond * run
  error_y = (image.y - place.y) * scale + 2 * beyond * climb

  // Each error is a small multiple of those remainders.
  prove error_x == -2 * climb * entering - crossing
  prove error_y * run == climb * error_x + (entering - leaving) * scale
  products_grow(climb, entering, climb.abs(), run.abs())
  prove 2 * climb.abs() * run.abs() <= scale
  products_grow(climb, error_x, run.abs(), 2 * scale)
  products_grow(entering - leaving, scale, 2 * run.abs(), scale)
  factors_cancel(error_y, run, 4 * scale)
}

proof fn products_grow(one: Int, other: Int, one_limit: Int, other_limit: Int) {
  require one.abs() <= one_limit and other.abs() <= other_limit
  claim (one * other).abs() <= one_limit * other_limit
}

proof fn factors_cancel(value: Int, factor: Int, limit: Int) {
  require factor != 0 and (value * factor).abs() <= limit * factor.abs()
  claim value.abs() <= limit
}
