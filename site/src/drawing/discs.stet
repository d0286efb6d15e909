// A row of overlapping discs as one SVG path. A wide stroke has dozens of discs over each point,
// and a browser is slow to fill so many rims, so the path leaves out those that are covered.
import ../paper/point { Point }

pub data Disc { center: Point, radius: Int }

// An arc is given by its ends, and rounding those would move one that's nearly a half circle.
const longest_arc = 120.0

// It fills just the points that are in some disc, and winds clockwise around them.
pub fn discs_path(row: [Disc]) -> Text {
  discs = uncovered(row)
  var path = "", first = 0
  for index, disc in discs {
    if discs.get(index + 1) is some(next) and disc.crosses(next) { continue }
    path.add(if index == first { circle(disc) } else { chain_outline(discs[first..=index]) })
    first = index + 1
  }

  path
}

// Leaves out each disc that lies wholly under its two neighbors.
fn uncovered(row: [Disc]) -> List<Disc> {
  var kept = List<Disc>()
  for next in row {
    while kept is [.., before, last] and last.is_under(before, next) { _ = kept.pop() }
    kept.push(next)
  }

  kept
}

fn Disc.is_under(self, one: Disc, other: Disc) -> Bool {
  if @is_inside(one) or @is_inside(other) { return true }
  if not @crosses(one) or not @crosses(other) { return false }
  apart = (@center.angle_to(one.center) - @center.angle_to(other.center)).floor_mod(360.0)
  max(apart, 360.0 - apart) <= @angle_under(one) + @angle_under(other)
}

fn Disc.is_inside(self, other: Disc) -> Bool {
  @center.distance_to(other.center) <= F64(other.radius - @radius)
}

// Whether the two rims meet at two points.
fn Disc.crosses(self, other: Disc) -> Bool {
  apart = @center.distance_to(other.center)
  F64((@radius - other.radius).abs()) < apart < F64(@radius + other.radius)
}

// A disc that crosses this one covers its rim for this many degrees each way.
fn Disc.angle_under(self, other: Disc) -> F64 {
  (apart, mine, theirs) = (@center.distance_to(other.center), F64(@radius), F64(other.radius))
  cosine = (apart * apart + mine * mine - theirs * theirs) / (2.0 * apart * mine)

  // Rounding can take it just past one, where the rims barely cross.
  cosine.clamp(-1.0, 1.0).acos().to_degrees()
}

fn Disc.rim_at(self, angle: F64) -> Point { @center.plus(Point.polar(angle, F64(@radius))) }

// SVG enlarges an arc that's too small to join its ends, so each of these is a half circle.
fn circle(disc: Disc) -> Text {
  Disc { center, radius } = disc
  "M{center.x} {center.y}m{-radius} 0a1 1 0 0 1 {2 * radius} 0a1 1 0 0 1 {-2 * radius} 0"
}

// Goes up one side of some discs that each cross the next, and back down the other. It follows each
// rim from where it crosses the one before to where it crosses the one after, which on the inside
// of a bend may be backward. That's every rim, less the edge of each overlap between neighbors, so
// it winds around a point once for each unbroken run of discs that cover it.
fn chain_outline(chain: [Disc]) -> Text {
  tour = chain + chain[1..chain.size - 1].reversed()
  var path = "", pen = Point(0, 0)
  for index, disc in tour {
    (before, after) = (tour[(index + tour.size - 1) % tour.size], tour[(index + 1) % tour.size])
    (back, ahead) = (disc.center.angle_to(before.center), disc.center.angle_to(after.center))
    start = back + disc.angle_under(before)
    end = back + 360.0 - (back - ahead).floor_mod(360.0) - disc.angle_under(after)
    if index == 0 {
      pen = disc.rim_at(start)
      path.add("M{pen.x} {pen.y}")
    }

    arcs = ((end - start).abs() / longest_arc).ceil().to_int_clamped()
    sweep_flag = if end > start { 1 } else { 0 }
    for arc in 1..=arcs {
      to = disc.rim_at(start + (end - start) * F64(arc) / F64(arcs))
      path.add("a{disc.radius} {disc.radius} 0 0 {sweep_flag} {to.x - pen.x} {to.y - pen.y}")
      pen = to
    }
  }

  path + "Z"
}
