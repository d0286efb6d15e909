// What a squeeze does to the ink that shows, and how far it has gone.
import ../flower { Flower, is_squeezed_flower }
import ../paper/layer { Layer }
import ../paper/point { Point }
import ../paper/polygon { Bounds, Edge, hair }
import ./soak { Dwell, max_dwell, stack_at, time_to_reach, time_soaked }
import ./stroke { Stroke, are_joined, is_squeezed, soaks, spacing }
import ./top_down { ink_is_where_it_soaked, shows_ink }
import ./zones { Zone }

// How many layers there are at one place, and how many of them ink could go through.
data Stack { inkable: Size, layers: Size }

// What a squeeze is counted by: one place's layers, and the time of the least soaked wet point.
pub type Gauge { stack: Stack, dwell: Dwell }

// How many layers that place has, and how many of them all the wet ink has had time to reach.
pub data Progress { through: Size, layers: Size }

// How far a squeeze of this many milliseconds gets.
pub fn Gauge.after(self, time: Size) -> Progress {
  claim result.layers == @stack.layers and result.through <= @stack.inkable
  claim every depth in 0..@stack.inkable {
    (depth < result.through) == (min(@dwell + time, 60_000) >= time_to_reach(depth))
  }

  through = layers_reached(min(@dwell + time, max_dwell), @stack.inkable)
  Progress { through, layers: @stack.layers }
}

// It's none if no ink is wet.
pub fn gauge_of(made: Flower) -> Gauge? {
  wet = made.stains[made.dry_count()..]
  least =
    try wet.filter_map(stain => stain.stroke.dabs.min_by(dab => dab.dwell)).min_by(dab => dab.dwell)
  layers = 1 + try made.zones.value.map(zone => zone.depth).max()
  if not made.keeps_heart_clean {
    return Gauge { stack: Stack { inkable: layers, layers }, dwell: least.dwell }
  }

  edges = made.paper.layers.flat_map(layer => layer.outline.edges())
  spots = wet.flat_map(stain => spots_along(stain.stroke, edges))
  if deepest_stack(made.paper.layers, spots) is some(stack) {
    return Gauge { stack, dwell: least.dwell }
  }

  // The middle of every wet line is beside the paper.
  thickest = clean_stack_at(made.paper.layers, try place_as_thick_as(layers, made, least.at))
  Gauge { stack: Stack { ..thickest, layers }, dwell: least.dwell }
}

// A point for each stretch of a line's middle that's between two of the paper's edges.
fn spots_along(line: Stroke, edges: [Edge]) -> List<Point> {
  var spots: List<Point> = [line.dabs[0].at]
  for index in 1..line.dabs.size {
    (from, to) = (line.dabs[index - 1].at, line.dabs[index].at)
    if not are_joined(from, to) {
      spots.push(to)
      continue
    }

    box = Bounds.around([from, to])
    var cuts = List<F64>()
    for edge in edges {
      if edge.box.is_near(box, 0) and edge.crossing(from, to) is some(cut) { cuts.push(cut) }
    }

    if cuts.is_empty() { continue }
    cuts.sort()
    for cut in 1..cuts.size {
      // Rounding leaves slivers between edges that should meet.
      is_sliver = (cuts[cut] - cuts[cut - 1]) * F64(spacing) <= 2.0 * hair
      if not is_sliver {
        spots.push(from.toward(to, (cuts[cut - 1] + cuts[cut]) / 2.0))
      }
    }

    spots.push(to)
  }

  spots
}

// Of the spots where ink could go through the most layers over a clean Heart, it takes the
// thickest. It's none if no spot is on the paper.
fn deepest_stack(layers: [Layer], spots: [Point]) -> Stack? {
  claim (result is none) == spots.all(spot => clean_stack_at(layers, spot).layers == 0)
  claim if result is some(best) {
    (any spot in spots { clean_stack_at(layers, spot) == best }) and every spot in spots {
      other = clean_stack_at(layers, spot)
      other.inkable < best.inkable
        or (other.inkable == best.inkable and other.layers <= best.layers)
    }
  }

  spots
    .map(spot => clean_stack_at(layers, spot))
    .filter(stack => stack.layers > 0)
    .max_by(stack => (stack.inkable, stack.layers))
}

// The Heart can lie at different depths in places that are equally thick, so this takes the
// nearest.
fn place_as_thick_as(layers: Size, made: Flower, near: Point) -> Point? {
  if stack_at(made.paper.layers, near).size == layers { return near }
  made.zones.value
    .filter(zone => zone.depth + 1 == layers)
    .flat_map(zone => zone.patches.map(patch => patch.center()))
    .min_by(center => center.distance_to(near))
}

// Ink could go through the layers that are over the Heart, or all of them if it isn't there.
fn clean_stack_at(layers: [Layer], point: Point) -> Stack {
  spec under = stack_at(layers, point)
  claim result.layers == under.size
  claim result.inkable == under.size
    or (result.inkable < under.size and layers[under[result.inkable]].part == :heart)
  claim every depth in 0..result.inkable { layers[under[depth]].part != :heart }

  stack = stack_at(layers, point)
  inkable = stack.find_where(index => layers[index].part == :heart) else stack.size
  Stack { inkable, layers: stack.size }
}

fn layers_reached(dwell: Dwell, layers: Size) -> Size {
  claim result <= layers
  claim every depth in 0..layers { (depth < result) == (dwell >= time_to_reach(depth)) }

  var depth = 0
  while depth < layers and time_soaked(dwell, depth) is not none { depth += 1 }
  depth
}

// Wherever a stroke showed before a squeeze, it shows after it.
pub proof fn a_squeeze_takes_no_ink_away(
  before: Flower,
  after: Flower,
  time: Size,
  index: Size,
  zone: Zone,
  point: Point,
) {
  require is_squeezed_flower(before, after, time)
  require index < before.stains.size and before.zones.value.has(zone)
  require shows_ink(before, before.stains[index].value, zone, point)

  claim shows_ink(after, after.stains[index].value, zone, point)

  // Ink shows just where some dab has soaked, both before and after.
  ink_is_where_it_soaked(before, before.stains[index], zone, point)
  ink_is_where_it_soaked(after, after.stains[index], zone, point)
  (earlier, later) = (before.stains[index].stroke, after.stains[index].stroke)
  if index >= before.dry_count() {
    prove every dab in 0..earlier.dabs.size {
      if soaks(earlier, dab, zone.depth, point) { soaks(later, dab, zone.depth, point) }
    } by {
      a_squeezed_dab_still_soaks(earlier, later, time, dab, zone.depth, point)
    }
  }
}

proof fn a_squeezed_dab_still_soaks(
  before: Stroke,
  after: Stroke,
  time: Size,
  dab: Int,
  depth: Size,
  point: Point,
) {
  require is_squeezed(before, after, time) and soaks(before, dab, depth, point)
  claim soaks(after, dab, depth, point)
}
