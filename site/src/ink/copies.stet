// The copies that a stroke leaves on the layers beneath it.
import ../paper/layer { Layer, carried, unfolded }
import ../paper/point { Point }
import ./brush { Brush }
import ./soak { Dwell, time_to_reach, time_soaked }
import ./stroke { Stroke, spacing }
import ./zones { Zone, are_distinct }

// What one dab of a stroke left on a layer. `at` is a point on the flat flower.
pub data Mark { dab: Size, at: Point, soaked_for: Dwell }

// What one stroke left in one zone.
pub data InkCopy { layer: Size, depth: Size, marks: List<Mark> }

pub fn InkCopy.is_in(self, zone: Zone) -> Bool { @layer == zone.layer and @depth == zone.depth }

// The position of the copy to draw in a zone. The stage and the saved picture both ask this.
pub fn find_copy(prints: [InkCopy], zone: Zone) -> Size? {
  prints.find_where(print => print.is_in(zone))
}

// Whether folding carries each of a copy's marks exactly beneath the dab that made it, and that dab
// lingered for long enough to get through the layers between.
pub spec fn lies_beneath(print: InkCopy, source: Stroke, layers: [Layer]) -> Bool {
  print.layer < layers.size and every mark in print.marks {
    mark.dab < source.dabs.size
      and carried(mark.at.place(), layers[print.layer].hinges) == source.dabs[mark.dab].at.place()
      and mark.soaked_for == source.dabs[mark.dab].dwell - time_to_reach(print.depth)
  }
}

// Whether every zone that a dab has soaked down to has a copy, with a mark for that dab.
pub spec fn leaves_nothing_out(prints: [InkCopy], source: Stroke, all_zones: [Zone]) -> Bool {
  every zone in all_zones {
    every dab in 0..source.dabs.size {
      if gets_to(zone, source, dab) {
        any print in prints { print.is_in(zone) and print.has_mark_of(dab) }
      }
    }
  }
}

// Whether no two copies are in the same zone, where only one of them would be drawn.
pub spec fn are_apart(prints: [InkCopy]) -> Bool {
  every later in 0..prints.size {
    every earlier in 0..later {
      prints[earlier].layer != prints[later].layer or prints[earlier].depth != prints[later].depth
    }
  }
}

pub spec fn InkCopy.has_mark_of(self, dab: Int) -> Bool {
  any mark in @marks { mark.dab == dab }
}

pub fn copies_of(source: Stroke, layers: [Layer], all_zones: [Zone]) -> List<InkCopy> {
  proved require are_distinct(all_zones)
  claim every print in result { lies_beneath(print, source, layers) }
  claim leaves_nothing_out(result, source, all_zones)
  claim are_apart(result)

  var prints = List<InkCopy>()
  for zone in all_zones {
    print = copy_in(zone, source, layers)
    if not print.marks.is_empty() { prints.push(print) }
  }

  prints
}

fn copy_in(zone: Zone, source: Stroke, layers: [Layer]) -> InkCopy {
  require zone.layer < layers.size
  claim lies_beneath(result, source, layers)
  claim result.layer == zone.layer and result.depth == zone.depth

  // No dab that has soaked down to the zone is left out.
  claim every index in 0..source.dabs.size {
    if gets_to(zone, source, index) {
      any mark in result.marks { mark.dab == index }
    }
  }

  // No dab is kept whose ink falls short of the zone, since it would be painted only to be clipped.
  claim every mark in result.marks {
    mark.dab < source.dabs.size
      and zone.has_box_near(
        source.dabs[mark.dab].at,
        source.brush.spread(mark.soaked_for) + spacing,
      )
  }

  var marks = List<Mark>()
  for index, dab in source.dabs {
    soaked_for = time_soaked(dab.dwell, zone.depth) else continue
    if not zone.is_near(dab.at, reach_of(source.brush, soaked_for)) { continue }
    marks.push(Mark { dab: index, at: unfolded(dab.at, layers[zone.layer].hinges), soaked_for })
  }

  InkCopy { layer: zone.layer, depth: zone.depth, marks }
}

// A dab that's outside a zone counts if its blot, or its join to the next, could reach in.
pub fn reach_of(brush: Brush, soaked_for: Dwell) -> Int { brush.spread(soaked_for) + spacing }

pub spec fn gets_to(zone: Zone, source: Stroke, index: Int) -> Bool {
  source.dabs.get(index) is some(dab)
    and time_soaked(dab.dwell, zone.depth) is some(soaked_for)
    and zone.has_box_near(dab.at, reach_of(source.brush, soaked_for))
}
