// The count on the stage during a squeeze, as in "Squeezed through 6 of 7 layers".
import ../flower { Flower }
import ../paper/layer { Layer }
import ../paper/point { Point }
import ../paper/polygon { Edge, hair, spots_past_edges }
import ./soak { Dwell, max_dwell, stack_at, time_soaked, time_to_reach }
import ./stroke { Dab, Stroke, are_joined, spacing }

// The layers at one place, and how many of them all the wet ink has had time to reach.
pub data Count { through: Size, total: Size }

// The layers at one place, and how many of them ink could go through.
data Thickness { inkable: Size, total: Size }

// What a squeeze is counted by: one place's thickness, and the time of the least soaked wet point.
pub type Gauge { thickness: Thickness, dwell: Dwell }

// It's none if no ink is wet.
pub fn gauge_of(made: Flower) -> Gauge? {
  least = try least_soaked_wet_dab(made)
  thickness = deepest_over_a_clean_heart(made) else try thickest_place(made, least.at)
  Gauge { thickness, dwell: least.dwell }
}

// How far a squeeze of this many milliseconds gets.
pub fn Gauge.after(self, time: Size) -> Count {
  claim result.total == @thickness.total and result.through <= @thickness.inkable
  claim every depth in 0..@thickness.inkable {
    (depth < result.through) == (min(@dwell + time, 60_000) >= time_to_reach(depth))
  }

  through = layers_reached(min(@dwell + time, max_dwell), @thickness.inkable)
  Count { through, total: @thickness.total }
}

fn layers_reached(dwell: Dwell, most: Size) -> Size {
  claim result <= most
  claim every depth in 0..most { (depth < result) == (dwell >= time_to_reach(depth)) }

  var depth = 0
  while depth < most and time_soaked(dwell, depth) is not none { depth += 1 }
  depth
}

fn least_soaked_wet_dab(made: Flower) -> Dab? {
  made.wet_stains()
    .filter_map(stain => stain.stroke.dabs.min_by(dab => dab.dwell))
    .min_by(dab => dab.dwell)
}

// The point on the middle of any wet line where ink could go deepest. It's none if the switch is
// off, or if no such point is on the paper.
fn deepest_over_a_clean_heart(made: Flower) -> Thickness? {
  if not made.keeps_heart_clean { return none }
  edges = made.paper.layers.flat_map(layer => layer.outline.edges())
  spots = made.wet_stains().flat_map(stain => spots_along(stain.stroke, edges))
  deepest_of(made.paper.layers, spots)
}

// Rounding leaves slivers between edges that should meet. This is a share of the way between dabs.
const sliver = 2.0 * hair / F64(spacing)

// The thickness changes only at an edge of the paper, so these stand for all of a line's middle.
fn spots_along(line: Stroke, edges: [Edge]) -> List<Point> {
  var spots: List<Point> = [line.dabs[0].at]
  for index in 1..line.dabs.size {
    (from, to) = (line.dabs[index - 1].at, line.dabs[index].at)
    spots.extend(
      if are_joined(from, to) { spots_past_edges(from, to, edges, sliver) } else { [to] }
    )
  }

  spots
}

// Of the spots where ink could go through the most layers over a clean Heart, it takes the
// thickest. It's none if no spot is on the paper.
fn deepest_of(layers: [Layer], spots: [Point]) -> Thickness? {
  claim (result is none) == spots.all(spot => clean_thickness_at(layers, spot).total == 0)
  claim if result is some(best) {
    (any spot in spots { clean_thickness_at(layers, spot) == best }) and every spot in spots {
      other = clean_thickness_at(layers, spot)
      other.inkable < best.inkable or (other.inkable == best.inkable and other.total <= best.total)
    }
  }

  spots
    .map(spot => clean_thickness_at(layers, spot))
    .filter(thickness => thickness.total > 0)
    .max_by(thickness => (thickness.inkable, thickness.total))
}

// A clean Heart can lie at different depths in places that are equally thick, so this takes the one
// that's nearest to a point.
fn thickest_place(made: Flower, near: Point) -> Thickness? {
  total = 1 + try made.zones.value.map(zone => zone.depth).max()
  if not made.keeps_heart_clean { return Thickness { inkable: total, total } }
  nearest = try nearest_as_thick_as(total, made, near)
  Thickness { inkable: clean_thickness_at(made.paper.layers, nearest).inkable, total }
}

fn nearest_as_thick_as(total: Size, made: Flower, near: Point) -> Point? {
  if stack_at(made.paper.layers, near).size == total { return near }
  made.zones.value
    .filter(zone => zone.depth + 1 == total)
    .flat_map(zone => zone.patches.map(patch => patch.center()))
    .min_by(center => center.distance_to(near))
}

// Ink could go through the layers that are over the Heart, or all of them if it isn't there.
fn clean_thickness_at(layers: [Layer], point: Point) -> Thickness {
  spec under = stack_at(layers, point)
  claim result.total == under.size
  claim result.inkable == under.size
    or (result.inkable < under.size and layers[under[result.inkable]].part == :heart)
  claim every depth in 0..result.inkable { layers[under[depth]].part != :heart }

  stack = stack_at(layers, point)
  inkable = stack.find_where(index => layers[index].part == :heart) else stack.size
  Thickness { inkable, total: stack.size }
}
