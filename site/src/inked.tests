// Checks the ink in an SVG against the strokes that made it. The saved picture and the stage are
// both read into these types, and nothing here looks at a flower's zones or copies.
import random
import ./ink/stroke { Brush, Color, Stroke, WetLine }
import ./paper/layer { Layer }
import ./paper/point { Point }
import ./paper/polygon { Polygon }
import ./paper/samples { is_on_an_edge, spot_on }

// A point that's read back through thirty folds, or through a matrix, can be this many steps out.
const slack = 100.0

data Disc { center: Point, radius: F64 }

// The shorter way from one point to another around a circle of this radius.
data Arc { from: Point, to: Point, radius: F64, is_clockwise: Bool }

// What a <path> fills. Its `arcs` make up closed outlines.
pub data Shape { discs: List<Disc> = [], polygons: List<Polygon> = [], arcs: List<Arc> = [] }

// A <g> of ink. Each of its paths has a color and a shape.
pub data InkGroup { clip: Shape, opacity: F64, paths: List<(Text, Shape)> }

fn between(text: Str, start: Str, end: Str) -> Str {
  (text.cut_text(start).1 else panic("it isn't there")).cut_text(end).0
}

pub fn read_picture(file: Str) -> List<InkGroup> {
  file.split_text("<clipPath ")[1..].map(part => {
    expect between(part, `clip-path="url(#`, ")") == between(part, `id="`, `"`)
    InkGroup {
      clip: read_shape(between(part, `<path d="`, `"`)),
      opacity: between(part, `fill-opacity="`, `"`).to_float() else panic("not a number"),
      paths: between(part, "<g ", "</g>")
        .split_text("<path ")[1..]
        .map(path => (Text(between(path, "fill='", "'")), read_shape(between(path, "d='", "'")))),
    }
  })
}

pub fn read_shape(path: Str) -> Shape {
  var shape = Shape {}
  for part in path[1..].split('M') {
    if part.cut('m') is (center, some(arcs)) {
      radius = arcs[1..].cut(' ').0.to_int() else panic("not a radius")
      expect arcs == "-{radius} 0a1 1 0 0 1 {2 * radius} 0a1 1 0 0 1 -{2 * radius} 0"
      shape.discs.push(Disc { center: read_point(center), radius: F64(radius) })
    } else if part.has('a') {
      shape.arcs.extend(read_arcs(part.strip_suffix("Z") else panic("it isn't closed")))
    } else {
      corners = part.strip_suffix("Z") else panic("not a polygon")
      shape.polygons.push(Polygon { corners: corners.split('L').list().map(it => read_point(it)) })
    }
  }

  shape
}

fn read_arcs(outline: Str) -> List<Arc> {
  steps = outline.split('a').list()
  start = read_point(steps[0])
  var arcs = List<Arc>(), from = start
  for step in steps[1..] {
    [radius, height, 0, 0, sweep, x, y] =
      step.split(' ').list().filter_map(word => word.to_int()) else panic("not an arc")
    expect height == radius
    to = from.plus(Point(x, y))
    arcs.push(Arc { from, to, radius: F64(radius), is_clockwise: sweep == 1 })
    from = to
  }

  // Z closes any gap with a straight line.
  arcs + [Arc { from, to: start, radius: 1e12, is_clockwise: true }]
}

fn read_point(text: Str) -> Point {
  (x, some(y)) = text.cut(' ') else panic("not a point")
  Point(x.to_int() else panic("not a number"), y.to_int() else panic("not a number"))
}

// A path fills wherever it winds at all, so arcs that went the wrong way would cancel the rest.
pub fn Shape.contains(self, point: Point) -> Bool {
  others = @discs.count(disc => disc.center.distance_to(point) <= disc.radius)
    + @polygons.count(polygon => polygon.contains(point))
  others + @winding_at(point) != 0
}

// How many times the arcs go clockwise around a point. It's moved by less than a step, so that it's
// never exactly on a chord or level with an arc's end.
fn Shape.winding_at(self, point: Point) -> Int {
  @arcs.sum(
    arc => arc.winding_at(F64(point.x - arc.from.x) + 0.3183, F64(point.y - arc.from.y) + 0.1415)
  )
}

// An arc counts as its chord does for a ray to the right, and as the sliver that's between the two.
// `x` and `y` are measured from its start.
fn Arc.winding_at(self, x: F64, y: F64) -> Int {
  (across, down) = (F64(@to.x - @from.x), F64(@to.y - @from.y))
  side = across * y - down * x
  chord = if 0.0 < y < down and side > 0.0 {
    1
  } else if down < y < 0.0 and side < 0.0 {
    -1
  } else {
    0
  }

  // The sliver is within the circle that has the chord as its diameter.
  sign = if @is_clockwise { 1 } else { -1 }
  if side * F64(sign) >= 0.0 or x * (x - across) + y * (y - down) >= 0.0 { return chord }
  to_center = F64(sign) * ((@radius / across.hypot(down)).powi(2) - 0.25).sqrt()
  from_center = (x - across / 2.0 + down * to_center).hypot(y - down / 2.0 - across * to_center)
  if from_center < @radius { chord + sign } else { chord }
}

// How far the browser has to trace to fill it, which is where most of a painting's time goes.
pub fn Shape.edge_length(self) -> F64 {
  @discs.sum(disc => 360.0.to_radians() * disc.radius)
    + @polygons.sum(it => perimeter(it.corners))
    + @arcs.sum(arc => 2.0 * arc.radius * (arc.from.distance_to(arc.to) / arc.radius / 2.0).asin())
}

fn perimeter(corners: [Point]) -> F64 {
  var length = 0.0
  for index, corner in corners {
    length += corner.distance_to(corners[(index + 1) % corners.size])
  }

  length
}

fn Shape.nearly_contains(self, point: Point) -> Bool {
  @discs.any(disc => disc.center.distance_to(point) <= disc.radius + slack)
    or @polygons.any(polygon => polygon.contains(point) or polygon.touches(point, slack))
    or [0.0, 90.0, 180.0, 270.0].any(
      angle => @winding_at(point.plus(Point.polar(angle, slack))) > 0
    )
}

// A stroke of each brush and in its own color, which wanders over the paper and pauses here and
// there. The first starts where the stack is thick, and rests until it's through every layer.
pub fn scribbles(layers: [Layer], seed: Int) -> List<Stroke> {
  var dice = random.new(seed), lines = List<Stroke>()
  starts = List
    .filled_by(40, _ => spot_on(layers, edit dice))
    .filter(spot => not is_on_an_edge(layers, spot))
    .sorted_by(spot => -layers.count(layer => layer.outline.contains(spot)))
  for index, brush in Brush.all {
    start = if index == 0 { starts[0] } else { spot_on(layers, edit dice) }
    var line = WetLine(Color.all[index], brush, start)
    if index == 0 { line.linger(start, 60_000_000) }
    for _ in 0..4 {
      line.extend_to(spot_on(layers, edit dice), line.stroke().dabs.size + 14)
      pause = dice.below([100, 600, 4000][dice.below(3)])
      line.linger(line.stroke().tip().at, 1000 * pause)
    }

    lines.push(line.stroke())
  }

  lines
}

// Eighty strokes of a hundred dabs, which is all that a flower holds.
pub fn all_the_ink(layers: [Layer]) -> List<Stroke> {
  var dice = random.new(1), lines = List<Stroke>()
  for index in 0..80 {
    var drawn = WetLine(Color.all[index % 6], Brush.all[index % 3], spot_on(layers, edit dice))
    while drawn.stroke().dabs.size < 100 { drawn.extend_to(spot_on(layers, edit dice), 100) }
    var line = drawn.stroke()
    for edit dab in line.dabs { dab.dwell = 2000 }
    lines.push(line)
  }

  lines
}

// Points in and around these strokes, beginning with where each one starts.
pub fn spots_around(lines: [Stroke], layers: [Layer], seed: Int) -> List<Point> {
  var dice = random.new(seed), spots = lines.map(line => line.dabs[0].at)
  for line in lines {
    for _ in 0..30 {
      aside = Point.polar(dice.float() * 360.0, dice.float() * 2.0 * F64(line.brush.radius))
      spots.push(line.dabs[dice.below(line.dabs.size)].at.plus(aside))
    }
  }

  spots.filter(spot => not is_on_an_edge(layers, spot))
}

// One layer's ink under a pin. `origin` is where the pin goes through it on the flat flower.
pub data Pierced { origin: Point, groups: List<InkGroup> }

pub fn Pierced.new(origin: Point, all: [InkGroup]) -> Pierced {
  Pierced { origin, groups: all.filter(group => group.clip.contains(origin)) }
}

fn Pierced.shapes_in(self, color: Str) -> List<Shape> {
  @groups.flat_map(group => group.paths.filter(path => path.0 == color).map(path => path.1))
}

// `core` has the layers under a spot of the bud, from the top down.
pub fn expect_soaked(core: [Pierced], lines: [Stroke], spot: Point) {
  var time_needed = 0
  for depth, layer in core {
    time_needed += 20 * depth

    // Ink is drawn once, and fades with its depth.
    expect layer.groups.size <= 1
    expect layer.groups.all(group => group.opacity.is_near(4.5 / F64(5 + depth), 0.0002))

    for line in lines {
      expect_blots(layer, line, time_needed, spot)

      // Whatever the rules for time and spread, there's no ink under dry paper.
      if depth > 0 and layer.shapes_in(line.color.bleed).any(it => it.contains(layer.origin)) {
        above = core[depth - 1]
        expect above.shapes_in(line.color.bleed).any(it => it.nearly_contains(above.origin))
      }
    }
  }
}

// The same while the Heart is kept clean: ink is as usual down to the Heart, and goes no further.
pub fn expect_soaked_to_the_heart(core: [Pierced], lines: [Stroke], spot: Point, layers: [Layer]) {
  under = layers.filter(layer => layer.outline.contains(spot))
  heart = under[..core.size].find_where(layer => layer.part == :heart) else core.size
  expect_soaked(core[..heart], lines, spot)
  expect core[heart..].all(layer => layer.groups.is_empty())
}

// A blot's paint goes 60% of the way to its spread, and its ragged bleed from 88% to all the way.
// Where two blots are joined, the middle of the join is up to 4000 along from either.
fn expect_blots(layer: Pierced, line: Stroke, time_needed: Int, spot: Point) {
  blots = line.dabs
    .filter(dab => dab.dwell >= time_needed)
    .map(dab => (dab.at.distance_to(spot), F64(line.brush.spread(dab.dwell - time_needed))))
  for (color, least, most) in [(line.color.paint, 0.6, 0.6), (line.color.bleed, 0.88, 1.0)] {
    drawn = layer.shapes_in(color).count(shape => shape.contains(layer.origin))
    if blots.any(((distance, spread)) => distance < least * spread - slack) {
      expect drawn == 1
    } else if blots.all(((distance, spread)) => distance > (most * spread).hypot(4000.0) + slack) {
      expect drawn == 0
    }
  }
}
