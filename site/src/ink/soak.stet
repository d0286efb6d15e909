// How ink travels down through a stack of paper.
import ../paper/layer { Layer }
import ../paper/point { Point }

pub const max_dwell = 60_000

// How long the brush has lingered in one place, in milliseconds.
pub type Dwell = Int where 0 <= it <= max_dwell

// How long the layer at this depth has soaked, or none if the ink hasn't got to it. The top layer
// is at depth zero. As in real paper, ink slows down as it goes: it takes 20 ms to get through the
// first layer, 40 more for the second, and so on.
pub fn time_soaked(dwell: Dwell, depth: Size) -> Dwell? {
  claim (result is not none) == (dwell >= time_to_reach(depth))
  claim if result is some(soaked_for) { soaked_for == dwell - time_to_reach(depth) }

  if depth > dwell { return none }
  Dwell.of(dwell - 10 * depth * (depth + 1))
}

pub spec fn time_to_reach(depth: Int) -> Int { 10 * depth * (depth + 1) }

const full_strength = 10_000

fn strength(depth: Size) -> Int { 5 * full_strength / (5 + depth) }

// How dark the ink is at this depth, from 0 to 1.
pub fn darkness(depth: Size) -> F64 { F64(strength(depth)) / F64(full_strength) }

// The positions of the layers that are under a point, from the top down.
pub fn stack_at(layers: [Layer], point: Point) -> List<Size> {
  claim is_stack_at(layers, point, result)

  var stack = List<Size>()
  for index, layer in layers {
    if layer.outline.contains(point) { stack.push(index) }
  }

  stack
}

pub spec fn is_stack_at(layers: [Layer], point: Point, stack: [Size]) -> Bool {
  is_top_down(stack)
    and (every index in stack { index < layers.size })
    and every index in 0..layers.size { stack.has(index) == layers[index].outline.contains(point) }
}

spec fn is_top_down(stack: [Size]) -> Bool {
  every lower in 0..stack.size {
    every upper in 0..lower { stack[upper] < stack[lower] }
  }
}

// Whether keeping the Heart clean keeps ink off this layer at this point. Ink never skips a layer,
// so it can't get to paper that the Heart is folded over.
pub fn is_shielded(layers: [Layer], index: Size, point: Point) -> Bool {
  require index < layers.size
  claim result == meets_the_heart(layers, index, point)

  layers[index].part == :heart
    or layers[..index].any(upper => upper.part == :heart and upper.outline.contains(point))
}

// Whether a pin that's pushed down to this layer goes into the Heart.
pub spec fn meets_the_heart(layers: [Layer], index: Size, point: Point) -> Bool {
  index < layers.size
    and (layers[index].part == :heart or any upper in 0..index {
      layers[upper].part == :heart and layers[upper].outline.contains(point)
    })
}

// Wherever a layer has soaked, every layer that's over it there has soaked for longer.
pub proof fn ink_skips_no_layer(
  layers: [Layer],
  point: Point,
  stack: [Size],
  dwell: Dwell,
  depth: Size,
  above: Size,
) {
  require is_stack_at(layers, point, stack)
  require depth < stack.size and time_soaked(dwell, depth) is not none
  require above < stack[depth] and layers[above].outline.contains(point)

  claim any higher in 0..depth {
    stack[higher] == above
      and (time_soaked(dwell, higher) else -1) > (time_soaked(dwell, depth) else 0)
  }
}

pub proof fn lingering_never_soaks_less(brief: Dwell, long: Dwell, depth: Size) {
  require brief <= long

  claim time_soaked(brief, 0) is not none
  claim if time_soaked(brief, depth) is not none { time_soaked(long, depth) is not none }
}

pub proof fn each_copy_is_fainter_but_still_shows(dwell: Dwell, upper: Size, lower: Size) {
  require upper < lower and time_soaked(dwell, lower) is not none

  claim 0 < strength(lower) < strength(upper) <= full_strength
}

expect time_soaked(0, 0) == 0 and time_soaked(19, 1) is none and time_soaked(20, 1) == 0
expect time_soaked(419, 6) is none and time_soaked(1000, 6) == 580
expect darkness(0) == 1.0 and darkness(5) == 0.5
