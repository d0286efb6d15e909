import json { Json }
import ./flower { Flower }
import ./ink/stroke { Stroke }
import ./paper/crease { Crease }
import ./paper/flap { Fold }
import ./paper/point { Point }
import ./paper/species { Species }

// No screen reaches this far, and the geometry can't overflow within it.
const table_reach = 100_000_000

// All that was done to a flower, which is enough to make it again. The last `wet_count` of its
// strokes are wet.
pub data Recipe {
  kind: Species = :lily,
  folds: List<Fold> = [],
  strokes: List<Stroke> = [],
  wet_count: Size = 0,
  keeps_heart_clean: Bool = false,
}

Recipe is Json

pub fn Recipe.for_flower(made: Flower) -> Recipe {
  Recipe {
    kind: made.paper.species,
    folds: made.paper.folds,
    strokes: made.stains.map(stain => stain.stroke),
    wet_count: made.wet_count,
    keeps_heart_clean: made.keeps_heart_clean,
  }
}

// It's none if a step can't be taken, as when the saved text has been tampered with.
pub fn Recipe.follow(self) -> Flower? {
  // A reload keeps the folds in the order that they were made.
  claim if result is some(flower) {
    flower.paper.species == @kind and flower.paper.folds == @folds
  }

  claim if result is some(flower) { flower.keeps_heart_clean == @keeps_heart_clean }

  var made = Flower(@kind)
  for fold in @folds {
    if not is_sound(fold.crease) { return none }
    made.fold(fold) catch _ { return none }
  }

  for index, line in @strokes {
    if not line.dabs.all(dab => is_within(dab.at, table_reach)) { return none }
    made.draw(line)
    if index < @strokes.size - @wet_count { made.dry() }
  }

  made.keep_heart_clean(@keeps_heart_clean)
  made
}

fn is_sound(line: Crease) -> Bool {
  farthest = table_reach * crease.normal_length
  is_within(line.normal, crease.normal_length) and -farthest <= line.offset <= farthest
}

fn is_within(at: Point, reach: Int) -> Bool { -reach <= at.x <= reach and -reach <= at.y <= reach }
