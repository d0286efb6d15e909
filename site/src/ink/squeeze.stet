// What a squeeze does to the ink that shows, and how far it has gone.
import ../flower { Flower, is_squeezed_flower }
import ../paper/layer { Layer }
import ../paper/point { Point }
import ./soak { Dwell, max_dwell, stack_at, time_to_reach, wetness }
import ./stroke { Stroke, is_squeezed, soaks }
import ./top_down { ink_is_where_it_soaked, shows_ink }
import ./zones { Zone }

// How many layers the bud's thickest place has, and how many of them all the wet ink has reached.
pub data Progress { through: Size, layers: Size }

// How far a squeeze of this many milliseconds gets. It's none if no ink is wet.
pub fn progress_of(made: Flower, time: Size) -> Progress? {
  wet = made.stains[made.dry_count()..]
  least =
    try wet.filter_map(stain => stain.stroke.dabs.min_by(dab => dab.dwell)).min_by(dab => dab.dwell)
  layers = 1 + try made.zones.value.map(zone => zone.depth).max()
  inkable = if made.keeps_heart_clean {
    layers_over_the_heart(made.paper.layers, try place_as_thick_as(layers, made, least.at))
  } else {
    layers
  }

  Progress { through: layers_reached(min(least.dwell + time, max_dwell), inkable), layers }
}

// The Heart can lie at different depths in places that are equally thick, so this takes the
// nearest.
fn place_as_thick_as(layers: Size, made: Flower, near: Point) -> Point? {
  if stack_at(made.paper.layers, near).size == layers { return near }
  made.zones.value
    .filter(zone => zone.depth + 1 == layers)
    .flat_map(zone => zone.patches.map(patch => patch.center()))
    .min_by(center => center.distance_to(near))
}

// It's all the layers at the point if the Heart isn't among them.
fn layers_over_the_heart(layers: [Layer], point: Point) -> Size {
  spec under = stack_at(layers, point)
  claim result == under.size or (result < under.size and layers[under[result]].part == :heart)
  claim every depth in 0..result { layers[under[depth]].part != :heart }

  stack = stack_at(layers, point)
  stack.find_where(index => layers[index].part == :heart) else stack.size
}

fn layers_reached(dwell: Dwell, layers: Size) -> Size {
  claim result <= layers
  claim every depth in 0..layers { (depth < result) == (dwell >= time_to_reach(depth)) }

  var depth = 0
  while depth < layers and wetness(dwell, depth) is not none { depth += 1 }
  depth
}

// Wherever a stroke showed before a squeeze, it shows after it.
pub proof fn a_squeeze_takes_no_ink_away(
  before: Flower,
  after: Flower,
  time: Size,
  index: Size,
  zone: Zone,
  point: Point,
) {
  require is_squeezed_flower(before, after, time)
  require index < before.stains.size and before.zones.value.has(zone)
  require shows_ink(before, before.stains[index].value, zone, point)

  claim shows_ink(after, after.stains[index].value, zone, point)

  // Ink shows just where some dab has soaked, both before and after.
  ink_is_where_it_soaked(before, before.stains[index], zone, point)
  ink_is_where_it_soaked(after, after.stains[index], zone, point)
  (earlier, later) = (before.stains[index].stroke, after.stains[index].stroke)
  if index >= before.dry_count() {
    prove every dab in 0..earlier.dabs.size {
      if soaks(earlier, dab, zone.depth, point) { soaks(later, dab, zone.depth, point) }
    } by {
      a_squeezed_dab_still_soaks(earlier, later, time, dab, zone.depth, point)
    }
  }
}

proof fn a_squeezed_dab_still_soaks(
  before: Stroke,
  after: Stroke,
  time: Size,
  dab: Int,
  depth: Size,
  point: Point,
) {
  require is_squeezed(before, after, time) and soaks(before, dab, depth, point)
  claim soaks(after, dab, depth, point)
}
