// A layer isn't equally deep all over: part of a petal may be bare, and part under three others. A
// zone is all of one layer that lies at one depth. Ink is drawn zone by zone, so even the rim of a
// wide blot has to go through whatever is on top of it.
import ../paper/crease { Crease }
import ../paper/layer { Layer }
import ../paper/point { Point }
import ../paper/polygon { Bounds, Polygon }
import ./soak { is_shielded, meets_the_heart, stack_at }

// `patches` are where the zone lies in the folded bud, and `boxes` are their bounds.
pub type Zone {
  pub readonly layer: Size,
  pub readonly depth: Size,
  pub readonly patches: List<Polygon> = [],
  boxes: List<Bounds> = [],
}
  claim @boxes == @patches.map(patch => patch.bounds())

pub spec fn Zone.covers(self, point: Point) -> Bool {
  any patch in @patches { patch.contains(point) }
}

pub spec fn Zone.has_box_near(self, point: Point, gap: Int) -> Bool {
  any box in @boxes {
    box.left - gap <= point.x <= box.right + gap and box.top - gap <= point.y <= box.bottom + gap
  }
}

pub fn Zone.is_near(self, point: Point, gap: Int) -> Bool {
  claim result == @has_box_near(point, gap)

  spot = Bounds.around([point])
  @boxes.any(box => box.is_near(spot, gap))
}

// What's left of a zone for ink while the Heart is kept clean. No upper layer's edge crosses a
// patch, so its center speaks for all of it.
pub fn Zone.unshielded(self, layers: [Layer]) -> Zone {
  require @layer < layers.size
  claim is_left_of(result, self, layers)

  patches = @patches.filter(patch => not is_shielded(layers, @layer, patch.center()))
  Zone { layer: @layer, depth: @depth, patches, boxes: patches.map(patch => patch.bounds()) }
}

pub spec fn is_left_of(left: Zone, whole: Zone, layers: [Layer]) -> Bool {
  left.layer == whole.layer
    and left.depth == whole.depth
    and whole.layer < layers.size
    and (every patch in left.patches {
      whole.patches.has(patch) and not meets_the_heart(layers, whole.layer, patch.center())
    })
    and every patch in whole.patches {
      left.patches.has(patch) or meets_the_heart(layers, whole.layer, patch.center())
    }
}

// The boxes are only a short cut, and never rule out a point that's really near.
pub proof fn boxes_miss_nothing(zone: Zone, covered: Point, point: Point, gap: Int) {
  require zone.covers(covered)
  require (covered.x - point.x).abs() <= gap and (covered.y - point.y).abs() <= gap

  claim zone.has_box_near(point, gap)
}

// Whether no two zones have the same layer and depth, which is how their copies are found.
pub spec fn are_distinct(all: [Zone]) -> Bool {
  every later in 0..all.size {
    every earlier in 0..later {
      all[earlier].layer != all[later].layer or all[earlier].depth != all[later].depth
    }
  }
}

// The table is cut along the outline of each layer in turn, from the top down. No edge of an upper
// layer then crosses a patch, so the depth at its center is its depth all over.
pub fn zones_of(layers: [Layer]) -> List<Zone> {
  claim are_distinct(result)

  var tiles: List<Polygon> = [Bounds.around(layers.flat_map(it => it.outline.corners)).outline()]
  var found = Map<(Size, Size), Zone>()
  for index, layer in layers {
    invariant every name, zone in found { name == (zone.layer, zone.depth) }

    (inside, outside) = cut_along(layer.outline, tiles)
    for patch in inside {
      invariant every name, zone in found { name == (zone.layer, zone.depth) }

      depth = stack_at(layers, patch.center()).find(index) else continue
      edit zone = found.get_or_insert((index, depth), Zone { layer: index, depth })
      zone.patches.push(patch)
      zone.boxes.push(patch.bounds())
    }

    tiles = inside + outside
  }

  found.values()
}

// The parts of some tiles that are inside an outline, and those that are outside it.
fn cut_along(outline: Polygon, take tiles: List<Polygon>) -> (List<Polygon>, List<Polygon>) {
  (sides, box) = (outline.sides(), outline.bounds())
  var inside = List<Polygon>(), outside = List<Polygon>()
  for tile in take tiles {
    if tile.bounds().is_near(box, 0) and trimmed(tile, sides) is some((kept, offcuts)) {
      inside.push(kept)
      outside.extend(offcuts)
    } else {
      outside.push(tile)
    }
  }

  (inside, outside)
}

// What's left of a tile within these sides, and what was cut off. It's none if nothing is left.
fn trimmed(tile: Polygon, sides: [Crease]) -> (Polygon, List<Polygon>)? {
  var kept = tile, offcuts = List<Polygon>()
  for side in sides {
    halves = kept.split(side)
    kept = try halves.near
    if halves.far is some(offcut) { offcuts.push(offcut) }
  }

  (kept, offcuts)
}
