// A plain model of where ink belongs. It pushes pins through the ink that was drawn, and checks it
// against the strokes that made it, without looking at a flower's zones or copies.
import random
import ../ink/stroke { Stroke }
import ../paper/layer { Layer }
import ../paper/point { Point }
import ./ink_reader { ZoneInk }
import ./sample_papers { is_on_an_edge }
import ./svg_shapes { Shape }

// A point that's read back through thirty folds, or through a matrix, can be this many steps out.
const slack = 100.0

// Points in and around these strokes, beginning with where each one starts.
pub fn spots_around(lines: [Stroke], layers: [Layer], seed: Int) -> List<Point> {
  var dice = random.new(seed), spots = lines.map(line => line.dabs[0].at)
  for line in lines {
    for _ in 0..30 {
      aside = Point.polar(dice.float() * 360.0, dice.float() * 2.0 * F64(line.brush.radius))
      spots.push(line.dabs[dice.below(line.dabs.size)].at.plus(aside))
    }
  }

  spots.filter(spot => not is_on_an_edge(layers, spot))
}

// One layer's ink under a pin. `origin` is where the pin goes through it on the flat flower.
pub data Pierced { origin: Point, zones: List<ZoneInk> }

pub fn Pierced.new(origin: Point, all: [ZoneInk]) -> Pierced {
  Pierced { origin, zones: all.filter(ink => ink.clip.contains(origin)) }
}

fn Pierced.shapes_in(self, color: Str) -> List<Shape> {
  @zones.flat_map(ink => ink.paths.filter(path => path.fill == color).map(path => path.shape))
}

// `core` has the layers under a spot of the bud, from the top down.
pub fn expect_soaked(core: [Pierced], lines: [Stroke], spot: Point) {
  var time_needed = 0
  for depth, layer in core {
    time_needed += 20 * depth

    // Ink is drawn once, and fades with its depth.
    expect layer.zones.size <= 1
    expect layer.zones.all(ink => ink.opacity.is_near(4.5 / F64(5 + depth), 0.0002))

    for line in lines {
      expect_blots(layer, line, time_needed, spot)

      // Whatever the rules for time and spread, there's no ink under bare paper.
      if depth > 0 and layer.shapes_in(line.color.bleed).any(it => it.contains(layer.origin)) {
        above = core[depth - 1]
        expect above.shapes_in(line.color.bleed).any(it => it.nearly_contains(above.origin, slack))
      }
    }
  }
}

// The same while the Heart is kept clean: ink is as usual down to the Heart, and goes no further.
pub fn expect_soaked_to_the_heart(core: [Pierced], lines: [Stroke], spot: Point, layers: [Layer]) {
  under = layers.filter(layer => layer.outline.contains(spot))
  heart = under[..core.size].find_where(layer => layer.part == :heart) else core.size
  expect_soaked(core[..heart], lines, spot)
  expect core[heart..].all(layer => layer.zones.is_empty())
}

// A blot's paint goes 60% of the way to its spread, and its ragged bleed from 88% to all the way.
// Where two blots are joined, the middle of the join is up to 4000 along from either.
fn expect_blots(layer: Pierced, line: Stroke, time_needed: Int, spot: Point) {
  blots = line.dabs
    .filter(dab => dab.dwell >= time_needed)
    .map(dab => (dab.at.distance_to(spot), F64(line.brush.spread(dab.dwell - time_needed))))
  for (color, least, most) in [(line.color.paint, 0.6, 0.6), (line.color.bleed, 0.88, 1.0)] {
    drawn = layer.shapes_in(color).count(shape => shape.contains(layer.origin))
    if blots.any(((distance, spread)) => distance < least * spread - slack) {
      expect drawn == 1
    } else if blots.all(((distance, spread)) => distance > (most * spread).hypot(4000.0) + slack) {
      expect drawn == 0
    }
  }
}
