// Reads an SVG path, and works out what it fills.
import ../paper/point { Point }
import ../paper/polygon { Polygon }

data Disc { center: Point, radius: F64 }

// The shorter way from one point to another around a circle of this radius.
data Arc { from: Point, to: Point, radius: F64, is_clockwise: Bool }

// What a <path> fills. Its `arcs` make up closed outlines. It keeps its `text`, so two shapes are
// equal only if they're written alike.
pub data Shape {
  text: Text,
  discs: List<Disc> = [],
  polygons: List<Polygon> = [],
  arcs: List<Arc> = [],
}

pub fn read_shape(path: Str) -> Shape {
  var shape = Shape { text: path }
  for part in path[1..].split('M') {
    if part.cut('m') is (center, some(arcs)) {
      radius = arcs[1..].cut(' ').0.to_int() else panic("not a radius")
      expect arcs == "-{radius} 0a1 1 0 0 1 {2 * radius} 0a1 1 0 0 1 -{2 * radius} 0"
      shape.discs.push(Disc { center: read_point(center), radius: F64(radius) })
    } else if part.has('a') {
      shape.arcs.extend(read_arcs(part.strip_suffix("Z") else panic("it isn't closed")))
    } else {
      corners = part.strip_suffix("Z") else panic("not a polygon")
      shape.polygons.push(Polygon { corners: corners.split('L').list().map(it => read_point(it)) })
    }
  }

  shape
}

fn read_arcs(outline: Str) -> List<Arc> {
  steps = outline.split('a').list()
  start = read_point(steps[0])
  var arcs = List<Arc>(), from = start
  for step in steps[1..] {
    [radius, height, 0, 0, sweep, x, y] =
      step.split(' ').list().filter_map(word => word.to_int()) else panic("not an arc")
    expect height == radius
    to = from.plus(Point(x, y))
    arcs.push(Arc { from, to, radius: F64(radius), is_clockwise: sweep == 1 })
    from = to
  }

  // Z closes any gap with a straight line.
  arcs + [Arc { from, to: start, radius: 1e12, is_clockwise: true }]
}

fn read_point(text: Str) -> Point {
  (x, some(y)) = text.cut(' ') else panic("not a point")
  Point(x.to_int() else panic("not a number"), y.to_int() else panic("not a number"))
}

// A path fills wherever it winds at all, so arcs that went the wrong way would cancel the rest.
pub fn Shape.contains(self, point: Point) -> Bool {
  others = @discs.count(disc => disc.center.distance_to(point) <= disc.radius)
    + @polygons.count(polygon => polygon.contains(point))
  others + @winding_at(point) != 0
}

// How many times the arcs go clockwise around a point. It's moved by less than a step, so that it's
// never exactly on a chord or level with an arc's end.
fn Shape.winding_at(self, point: Point) -> Int {
  @arcs.sum(
    arc => arc.winding_at(F64(point.x - arc.from.x) + 0.3183, F64(point.y - arc.from.y) + 0.1415)
  )
}

// An arc counts as its chord does for a ray to the right, and as the sliver that's between the two.
// `x` and `y` are measured from its start.
fn Arc.winding_at(self, x: F64, y: F64) -> Int {
  (across, down) = (F64(@to.x - @from.x), F64(@to.y - @from.y))
  side = across * y - down * x
  chord = if 0.0 < y < down and side > 0.0 {
    1
  } else if down < y < 0.0 and side < 0.0 {
    -1
  } else {
    0
  }

  // The sliver is within the circle that has the chord as its diameter.
  sign = if @is_clockwise { 1 } else { -1 }
  if side * F64(sign) >= 0.0 or x * (x - across) + y * (y - down) >= 0.0 { return chord }
  to_center = F64(sign) * ((@radius / across.hypot(down)).powi(2) - 0.25).sqrt()
  from_center = (x - across / 2.0 + down * to_center).hypot(y - down / 2.0 - across * to_center)
  if from_center < @radius { chord + sign } else { chord }
}

// How far the browser has to trace to fill it, which is where most of a painting's time goes.
pub fn Shape.edge_length(self) -> F64 {
  @discs.sum(disc => 360.0.to_radians() * disc.radius)
    + @polygons.sum(it => perimeter(it.corners))
    + @arcs.sum(arc => 2.0 * arc.radius * (arc.from.distance_to(arc.to) / arc.radius / 2.0).asin())
}

fn perimeter(corners: [Point]) -> F64 {
  var length = 0.0
  for index, corner in corners {
    length += corner.distance_to(corners[(index + 1) % corners.size])
  }

  length
}

pub fn Shape.nearly_contains(self, point: Point, slack: F64) -> Bool {
  @discs.any(disc => disc.center.distance_to(point) <= disc.radius + slack)
    or @polygons.any(polygon => polygon.contains(point) or polygon.touches(point, slack))
    or [0.0, 90.0, 180.0, 270.0].any(
      angle => @winding_at(point.plus(Point.polar(angle, slack))) > 0
    )
}
