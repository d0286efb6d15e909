// Folded flowers for other tests to use.
import random
import ./crease { Crease }
import ./flap { Fold }
import ./layer { Layer }
import ./paper { Paper }
import ./point { Point }
import ./polygon { hair }
import ./species { Species }

// A lily with these petals tucked in, in this order.
pub fn lily_with(petals: [Int]) -> Paper {
  var lily = Paper(:lily)
  for petal in petals {
    lily = lily.folded(lily.tuck(petal) else panic("it's tucked in already")) catch _ {
      panic("it was refused")
    }
  }

  lily
}

// A step that a test can generate. A `bend` takes a layer by its center, and folds it anyhow.
pub type Step = tuck(petal: u8) | bend(layer: u8, angle: u16, margin: u8)

pub fn crumpled(kind: Species, steps: [Step]) -> Paper {
  var sheet = Paper(kind)
  for step in steps[..min(steps.size, 10)] {
    fold = fold_for(step, sheet) else continue
    sheet = sheet.folded(fold) catch _ { continue }
  }

  sheet
}

// Paper with this many folds, made at random. It's for page tests, which are too slow to run on
// hundreds of generated inputs. The first fold goes through the heart, since those reach farthest.
pub fn folded_at_random(kind: Species, folds: Int, seed: Int) -> Paper {
  var sheet = Paper(kind), dice = random.new(u32(seed * 100 + kind.petals))
  while sheet.folds.size < folds {
    (pick, turn, margin) = (u8(dice.below(256)), u16(dice.below(360)), u8(dice.below(256)))
    step: Step = if sheet.folds.is_empty() {
      :bend(0, turn, margin)
    } else if dice.below(3) == 0 {
      :tuck(pick)
    } else {
      :bend(pick, turn, margin)
    }

    sheet = sheet.folded(fold_for(step, sheet) else continue) catch _ { continue }
  }

  sheet
}

fn fold_for(step: Step, sheet: Paper) -> Fold? {
  match step {
    :tuck(petal) => sheet.tuck(Int(petal) % sheet.species.petals)
    :bend(index, turn, margin) => {
      held = Int(index) % sheet.layers.size
      grip = sheet.layers[held].outline.center()
      angle = F64(turn) * 37.0
      on_crease = grip.plus(Point.polar(angle, -F64(Int(margin) * 41 % 400 + 1) * 1000.0))
      Fold { crease: Crease.through(on_crease, angle), held: [held] }
    }
  }
}

// Whether a point is so near an edge that rounding decides which side it falls on.
pub fn is_on_an_edge(layers: [Layer], spot: Point) -> Bool {
  layers.any(it => it.outline.sides().any(side => side.distance_to(spot).abs() <= 2.0 * hair))
}
