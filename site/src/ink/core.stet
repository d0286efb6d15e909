// A core sample: the layers that a pin would pass through at one point of the bud.
import ../paper/layer { Part, carried, folded, unfolded }
import ../paper/paper { Paper }
import ../paper/point { Point }
import ./soak { is_shielded, meets_the_heart, stack_at }
import ./stroke { Stroke, soaks }
import ./top_down { a_dab_soaks_what_is_above }

// `origin` is where this bit of paper lies when the flower is flat.
pub data Sample { part: Part, is_face_up: Bool, origin: Point, is_soaked: Bool }

// The top layer comes first. `draft` is the stroke that's being drawn, if any.
pub fn core_at(sheet: Paper, at: Point, draft: Stroke?, keeps_heart_clean: Bool) -> List<Sample> {
  // There's never a soaked layer under a bare one.
  claim every lower in 0..result.size {
    every upper in 0..lower { result[upper].is_soaked or not result[lower].is_soaked }
  }

  claim if keeps_heart_clean {
    every sample in result { sample.part != :heart or not sample.is_soaked }
  }

  // Each layer at the point has a sample, which folds back to that point, and is soaked if any
  // of the stroke has got down to it there without meeting a clean Heart.
  spec under = stack_at(sheet.layers, at)
  claim result.size == under.size
  claim every depth, sample in result {
    pierced = sheet.layers[under[depth]]
    sample.part == pierced.part
      and sample.is_face_up == (pierced.hinges.size % 2 == 0)
      and carried(sample.origin.place(), pierced.hinges) == at.place()
      and sample.is_soaked
        == (not (keeps_heart_clean and meets_the_heart(sheet.layers, under[depth], at))
          and draft is some(line)
          and any dab in 0..line.dabs.size { soaks(line, dab, depth, at) })
  }

  stack = stack_at(sheet.layers, at)
  if draft is some(line) {
    prove every lower in 0..stack.size {
      every upper in 0..lower {
        every dab in 0..line.dabs.size {
          if soaks(line, dab, lower, at) { soaks(line, dab, upper, at) }
        }
      }
    } by {
      a_dab_soaks_what_is_above(line, dab, upper, lower, at)
    }
  }

  List.filled_by(stack.size, depth => {
    pierced = sheet.layers[stack[depth]]
    is_kept_clean = keeps_heart_clean and is_shielded(sheet.layers, stack[depth], at)
    Sample {
      part: pierced.part,
      is_face_up: pierced.is_face_up(),
      origin: unfolded(at, pierced.hinges),
      is_soaked: not is_kept_clean and draft is some(line) and line.has_soaked(at, depth),
    }
  })
}

// A place in the bud, and how many layers lie over some paper there. Rounding can leave paper at
// its very edge with no depth.
pub data Berth { at: Point, depth: Size? }

// Where a point on the flat flower lies once the flower is folded. It's none if there's no paper.
pub fn berth_of(sheet: Paper, origin: Point) -> Berth? {
  // The core at that place has that very paper at that depth.
  claim if result is some(berth) and berth.depth is some(depth) {
    under = stack_at(sheet.layers, berth.at)
    depth < under.size
      and carried(origin.place(), sheet.layers[under[depth]].hinges) == berth.at.place()
  }

  owner = try sheet.layers.find_where(layer => layer.flat_outline().contains(origin))
  at = folded(origin, sheet.layers[owner].hinges)
  Berth { at, depth: stack_at(sheet.layers, at).find(owner) }
}

// The core that a point on the flat flower is part of, once the flower is folded.
pub fn core_through(sheet: Paper, origin: Point) -> List<Sample> {
  berth = berth_of(sheet, origin) else return []
  core_at(sheet, berth.at, none, false)
}
