import ./flap { Fold, lifted_by }
import ./layer { Hinge, Layer }
import ./point { Point, middle }
import ./polygon { hair }
import ./species { Species }

// These keep the page quick. Real paper gives up sooner.
pub const max_folds = 30
const max_layers = 72

const bud_radius = 600_000.0

pub type Refusal = nothing_lifted | nothing_left | too_thick | inked

// A flower and the folds that have been made in it, oldest first. `layers` has the top one first.
pub type Paper {
  pub readonly species: Species,
  pub readonly folds: List<Fold>,
  pub readonly layers: List<Layer>,
}
  claim every layer in @layers { follows(layer.hinges, @folds) }

  // Nothing lies on the newest fold's flap, so that fold is always free to open first.
  claim every lower in 0..@layers.size {
    every upper in 0..lower {
      if is_in_newest_flap(@layers[lower], @folds) { is_in_newest_flap(@layers[upper], @folds) }
    }
  }

  // Every fold has a flap to swing, and some of the heart is never moved.
  claim @folds.is_empty() or any layer in @layers { is_in_newest_flap(layer, @folds) }
  claim any layer in @layers { layer.part == :heart and layer.hinges.is_empty() }
  claim @folds.size <= 30 and @layers.size <= 72

spec fn is_in_newest_flap(layer: Layer, folds: [Fold]) -> Bool {
  any hinge in layer.hinges { hinge.fold == folds.size - 1 }
}

// Whether these hinges are some of these folds, in the order that they were made.
pub spec fn follows(hinges: [Hinge], folds: [Fold]) -> Bool {
  (every hinge in hinges {
    hinge.fold < folds.size and hinge.crease == folds[hinge.fold].crease
  })
    and every later in 0..hinges.size {
      every earlier in 0..later { hinges[earlier].fold < hinges[later].fold }
    }
}

pub fn Paper.new(species: Species) -> Paper {
  Paper { species, folds: [], layers: species.cut_out() }
}

// Turns a flap over, and lays it on top of the stack.
pub fn Paper.folded(self, fold: Fold) -> Paper {
  claim if succeeds {
    result.folds == @folds + [fold] and result.species == @species
  }

  (flap, rest) = @parted(fold)
  if flap.is_empty() { fail Refusal.nothing_lifted }
  if not rest.any(layer => layer.part == :heart and layer.hinges.is_empty()) {
    fail Refusal.nothing_left
  }

  if @folds.size >= max_folds or flap.size + rest.size > max_layers { fail Refusal.too_thick }

  hinge = Hinge { fold: @folds.size, crease: fold.crease }
  turned = flap.reversed().map(layer => layer.turned_over(hinge))
  Paper { species: @species, folds: copy @folds + [fold], layers: turned + rest }
}

// The layers that a fold lifts and those that it leaves, with any that it crosses cut in two.
fn Paper.parted(self, fold: Fold) -> (List<Layer>, List<Layer>) {
  claim every layer in result.0 { follows(layer.hinges, @folds) }
  claim every layer in result.1 { follows(layer.hinges, @folds) }

  lifted = lifted_by(fold, @layers)
  var flap = List<Layer>(), rest = List<Layer>()
  for index, layer in @layers {
    if not lifted.has(index) {
      rest.push(layer)
      continue
    }

    halves = layer.outline.split(fold.crease)
    if halves.far is some(outline) { flap.push(Layer { ..layer, outline }) }
    if halves.near is some(outline) { rest.push(Layer { ..layer, outline }) }
  }

  (flap, rest)
}

pub fn Paper.top_layer_at(self, point: Point) -> Size? {
  @layers.find_where(layer => layer.outline.contains(point))
}

pub fn Paper.meets_circle(self, center: Point, radius: Int) -> Bool {
  @layers.any(layer => layer.outline.contains(center) or layer.outline.touches(center, F64(radius)))
}

pub fn Paper.has_heart_over_a_petal(self) -> Bool {
  for index, upper in @layers {
    if upper.part != :heart { continue }
    petals = @layers[index..].filter(lower => lower.part != :heart)
    if petals.any(petal => petal.outline.overlaps(upper.outline)) { return true }
  }

  false
}

// The fold that tucks a petal in at its base, or none if it no longer sticks out there.
pub fn Paper.tuck(self, petal: Int) -> Fold? {
  root = try @layers.find_where(layer => layer.part == :petal(petal) and layer.hinges.is_empty())
  Fold { crease: @species.base_crease(petal), held: [root] }
}

// The ends of as much of a petal's base as no fold has moved.
pub fn Paper.unmoved_base(self, petal: Int) -> (Point, Point)? {
  root = try @layers.first_where(layer => layer.part == :petal(petal) and layer.hinges.is_empty())
  (left, right) = @species.base(petal)
  ends = root.outline.corners.filter(corner => corner.distance_to_segment(left, right) <= hair)
  (try ends.min_by(end => end.distance_to(left)), try ends.min_by(end => end.distance_to(right)))
}

// The petals that still stand well out from the heart, even if their tips are folded.
pub fn Paper.open_petals(self) -> List<Int> {
  var petals = List<Int>()
  for layer in @layers {
    :petal(petal) = layer.part else continue
    stands_out = layer.outline.corners.any(corner => corner.distance_to(middle) > bud_radius)
    if stands_out and layer.hinges.is_empty() { petals.push(petal) }
  }

  petals.sorted()
}

// No flower has more petals than this counts.
const numbers: List<Text> = [
  "No", "One", "Two", "Three", "Four", "Five", "Six", "Seven", "Eight", "Nine", "Ten", "Eleven",
  "Twelve",
]

// A fold is named for what it lifted. The count is in words, since it follows the fold's number.
pub fn Paper.name_of_fold(self, fold: Size) -> Text {
  parts = @layers.filter(layer => layer.is_moved_by(fold)).map(layer => layer.part)
  if Set.of(parts).size == 1 { return parts[0].label() }

  count = Set.of(parts.filter(part => part != :heart)).size
  petals = "{numbers[count]} {if count == 1 { "petal" } else { "petals" }}"
  if parts.has(:heart) { "Heart and {petals.lower_ascii()}" } else { petals }
}
