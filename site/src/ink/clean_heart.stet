// What keeping the Heart clean does to the ink that shows.
import ../flower { Flower, Stain }
import ../paper/point { Point }
import ./soak { meets_the_heart, stack_at }
import ./top_down { no_ink_lies_under_bare_paper, shows_ink }
import ./zones { Zone, is_left_of }

// Whether a stroke is drawn at this point of the bud, in as much of this zone as is shown.
pub spec fn is_drawn(made: Flower, shown: [Zone], stain: Stain, zone: Zone, point: Point) -> Bool {
  any left in shown {
    left.layer == zone.layer and left.depth == zone.depth and shows_ink(made, stain, left, point)
  }
}

// Whether a zone has this point at its true depth, and under the same layers as its patch's center.
// Rounding can make that false right at an edge, so it's tested and not proved.
pub spec fn is_true_at(made: Flower, zone: Zone, point: Point) -> Bool {
  zone.covers(point)
    and zone.layer < made.paper.layers.size
    and stack_at(made.paper.layers, point).get(zone.depth) == zone.layer
    and every patch in zone.patches {
      if patch.contains(point) {
        every upper in 0..zone.layer {
          outline = made.paper.layers[upper].outline
          outline.contains(point) == outline.contains(patch.center())
        }
      }
    }
}

// The switch hides the ink that's on the Heart or under it, and no other.
pub proof fn only_shielded_ink_is_hidden(
  made: Flower,
  shown: [Zone],
  stain: Stain,
  zone: Zone,
  point: Point,
) {
  require made.shows_just(shown)
  require made.zones.value.has(zone) and is_true_at(made, zone, point)

  spec is_hidden = made.keeps_heart_clean and meets_the_heart(made.paper.layers, zone.layer, point)
  claim is_drawn(made, shown, stain, zone, point)
    == (shows_ink(made, stain, zone, point) and not is_hidden)

  // No other zone has this layer and depth.
  prove every other in made.zones.value {
    if other.layer == zone.layer and other.depth == zone.depth { other == zone }
  }

  if made.keeps_heart_clean {
    a_patch_is_shielded_all_over(made, zone, point)

    prove every left in shown {
      if is_left_of(left, zone, made.paper.layers) { left.covers(point) == not is_hidden }
    }
  }
}

proof fn a_patch_is_shielded_all_over(made: Flower, zone: Zone, point: Point) {
  require is_true_at(made, zone, point)
  claim every patch in zone.patches {
    if patch.contains(point) {
      meets_the_heart(made.paper.layers, zone.layer, patch.center())
        == meets_the_heart(made.paper.layers, zone.layer, point)
    }
  }
}

// With the switch on or off, a stroke that's drawn in a zone is drawn in each shallower one there.
pub proof fn no_layer_is_skipped(
  made: Flower,
  shown: [Zone],
  stain: Frozen<Stain>,
  upper: Zone,
  lower: Zone,
  point: Point,
) {
  require made.shows_just(shown)
  require made.stains.has(stain) and made.zones.value.has(upper) and made.zones.value.has(lower)
  require is_true_at(made, upper, point) and is_true_at(made, lower, point)
  require upper.depth < lower.depth

  claim if is_drawn(made, shown, stain.value, lower, point) {
    is_drawn(made, shown, stain.value, upper, point)
  }

  only_shielded_ink_is_hidden(made, shown, stain.value, upper, point)
  only_shielded_ink_is_hidden(made, shown, stain.value, lower, point)
  no_ink_lies_under_bare_paper(made, stain, upper, lower, point)
}
