import ./crease { Crease }
import ./point { Point }

// A corner this close to a crease counts as on it, so that rounding doesn't cut off slivers. It's
// well under a pixel.
pub const hair = 150.0

// A convex shape, with its corners in clockwise order.
pub data Polygon { corners: List<Point> }

// The parts of a polygon on the side of a crease that stays down, and on the side that's lifted.
pub data Halves { near: Polygon?, far: Polygon? }

// The smallest upright box around some points.
pub data Bounds { left: Int, top: Int, right: Int, bottom: Int }

pub fn Bounds.around(points: [Point]) -> Bounds {
  claim every point in points { result.has(point) }

  first = points.first() else Point(0, 0)
  var box = Bounds { left: first.x, top: first.y, right: first.x, bottom: first.y }
  for point in points {
    box.left = min(box.left, point.x)
    box.top = min(box.top, point.y)
    box.right = max(box.right, point.x)
    box.bottom = max(box.bottom, point.y)
  }

  box
}

pub spec fn Bounds.has(self, point: Point) -> Bool {
  @left <= point.x <= @right and @top <= point.y <= @bottom
}

pub fn Bounds.is_near(self, other: Bounds, gap: Int) -> Bool {
  @left - gap <= other.right
    and other.left <= @right + gap
    and @top - gap <= other.bottom
    and other.top <= @bottom + gap
}

pub fn Bounds.holds(self, other: Bounds) -> Bool {
  @left <= other.left and other.right <= @right and @top <= other.top and other.bottom <= @bottom
}

// Grows just enough to hold the other, with this much room around it.
pub fn Bounds.joined(self, other: Bounds, room: Int = 0) -> Bounds {
  Bounds {
    left: min(@left, other.left - room),
    top: min(@top, other.top - room),
    right: max(@right, other.right + room),
    bottom: max(@bottom, other.bottom + room),
  }
}

pub fn Bounds.outline(self) -> Polygon {
  Polygon {
    corners: [
      Point(@left, @top),
      Point(@right, @top),
      Point(@right, @bottom),
      Point(@left, @bottom),
    ],
  }
}

pub fn Polygon.bounds(self) -> Bounds { Bounds.around(@corners) }

fn Polygon.corner_after(self, index: Int) -> Point { @corners[(index + 1) % @corners.size] }

// The line along each side, facing outward.
pub fn Polygon.sides(self) -> List<Crease> {
  var sides = List<Crease>()
  for index, from in @corners {
    to = @corner_after(index)
    if to == from { continue }
    normal = Point(to.y - from.y, from.x - to.x)
    sides.push(Crease { normal, offset: from.x * normal.x + from.y * normal.y })
  }

  sides
}

pub fn Polygon.area(self) -> F64 {
  var twice = 0
  for index, from in @corners {
    to = @corner_after(index)
    twice += from.x * to.y - to.x * from.y
  }

  F64(twice) / 2.0
}

// The average of the corners, which is always inside.
pub fn Polygon.center(self) -> Point {
  Point(
    @corners.sum(corner => corner.x) / @corners.size,
    @corners.sum(corner => corner.y) / @corners.size,
  )
}

// A point is inside if a ray from it crosses the outline an odd number of times. One that's on the
// side between two neighbors belongs to just one of them.
pub fn Polygon.contains(self, point: Point) -> Bool {
  claim if result { @bounds().has(point) }

  spec box = @bounds()
  var is_inside = false
  for index, from in @corners {
    // A ray from the left of the box crosses each side that passes its height, and a ray from
    // anywhere else outside the box crosses none.
    invariant if index > 0 and point.x < box.left {
      is_inside == ((@corners[0].y > point.y) != (@corners[index % @corners.size].y > point.y))
    }

    invariant if index == 0 or point.x > box.right or point.y < box.top or point.y > box.bottom {
      not is_inside
    }

    to = @corner_after(index)
    if (from.y > point.y) == (to.y > point.y) { continue }
    turn = (to.x - from.x) * (point.y - from.y) - (point.x - from.x) * (to.y - from.y)
    if (to.y > from.y and turn > 0) or (to.y < from.y and turn < 0) { is_inside = not is_inside }
  }

  is_inside
}

// One side of a polygon, from corner to corner.
pub type Edge { from: Point, to: Point, box: Bounds }

pub fn Polygon.edges(self) -> List<Edge> {
  List.filled_by(@corners.size, index => {
    (from, to) = (@corners[index], @corner_after(index))
    Edge { from, to, box: Bounds.around([from, to]) }
  })
}

// Edges cut the way from one point to another into stretches. This has a spot in each but the
// first, in order, and leaves out any between two edges that's no more than `sliver` of the way.
pub fn spots_past_edges(from: Point, to: Point, edges: [Edge], sliver: F64) -> List<Point> {
  box = Bounds.around([from, to])
  var cuts = List<F64>(), spots = List<Point>()
  for edge in edges {
    if edge.box.is_near(box, 0) and edge.crossing(from, to) is some(cut) { cuts.push(cut) }
  }

  if cuts.is_empty() { return spots }
  cuts.sort()
  for index in 1..cuts.size {
    (start, end) = (cuts[index - 1], cuts[index])
    if end - start > sliver { spots.push(from.toward(to, (start + end) / 2.0)) }
  }

  spots.push(to)
  spots
}

// Where the way from one point to another meets the edge, as a share of that way.
fn Edge.crossing(self, start: Point, end: Point) -> F64? {
  (before, after) = (side_of(start, @from, @to), side_of(end, @from, @to))
  if not are_astride(before, after) { return none }
  if not are_astride(side_of(@from, start, end), side_of(@to, start, end)) { return none }
  F64(before) / F64(before - after)
}

// It's in proportion to how far a point is to the right of a line, and is negative on the left.
fn side_of(point: Point, from: Point, to: Point) -> Int {
  (to.x - from.x) * (point.y - from.y) - (point.x - from.x) * (to.y - from.y)
}

fn are_astride(one: Int, other: Int) -> Bool {
  one != other and min(one, other) <= 0 <= max(one, other)
}

pub fn Polygon.mirrored(self, crease: Crease) -> Polygon {
  Polygon { corners: @corners.map(corner => crease.mirror(corner)).reversed() }
}

pub fn Polygon.split(self, crease: Crease) -> Halves {
  distances = @corners.map(corner => crease.distance_to(corner))
  if distances.all(distance => distance <= hair) { return Halves { near: self, far: none } }
  if distances.all(distance => distance >= -hair) { return Halves { near: none, far: self } }

  var near = List<Point>(), far = List<Point>()
  for index, corner in @corners {
    (here, next) = (distances[index], distances[(index + 1) % distances.size])
    if here <= hair { near.push(corner) }
    if here >= -hair { far.push(corner) }
    if min(here, next) < -hair and max(here, next) > hair {
      crossing = corner.toward(@corner_after(index), here / (here - next))
      near.push(crossing)
      far.push(crossing)
    }
  }

  Halves { near: Polygon { corners: near }, far: Polygon { corners: far } }
}

// Whether the two share some area, and don't merely touch.
pub fn Polygon.overlaps(self, other: Polygon) -> Bool {
  @bounds().is_near(other.bounds(), 0) and not @shuts_out(other) and not other.shuts_out(self)
}

fn Polygon.shuts_out(self, other: Polygon) -> Bool {
  @sides().any(side => other.corners.all(corner => side.distance_to(corner) >= -hair))
}

// Whether the two run alongside each other for some way, and don't merely meet at a corner.
pub fn Polygon.borders(self, other: Polygon) -> Bool {
  shared = @corners.filter(corner => other.touches(corner, 2.0 * hair))
    + other.corners.filter(corner => @touches(corner, 2.0 * hair))
  shared.any(corner => corner.distance_to(shared[0]) > 10.0 * hair)
}

// Whether a point is within this distance of the outline.
pub fn Polygon.touches(self, point: Point, reach: F64) -> Bool {
  for index, from in @corners {
    if point.distance_to_segment(from, @corner_after(index)) <= reach { return true }
  }

  false
}
