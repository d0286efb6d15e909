import ./examples { Example }
import ./flower { Flower }
import ./recipe { Recipe }
import ./saving { Pair }

// The flower that's being made, and the last one of the person's own that gave way to another. Undo
// takes back both at once, so the kept one is frozen for its steps to share.
pub data Desk { flower: Flower, kept: Frozen<Recipe>? = none }

// A saved flower that can't be made again gives way to a flat Lily.
pub fn Desk.for_pair(saved: Pair) -> Desk {
  Desk {
    flower: saved.flower.follow() else Flower(:lily),
    kept: saved.kept.map(it => Frozen.of(it)),
  }
}

// What's saved of it.
pub fn Desk.pair(self) -> Pair {
  Pair { flower: Recipe.for_flower(@flower), kept: @kept?.value }
}

pub fn Desk.replace_with(edit self, take other: Flower) {
  claim identical(@flower, old other)
  claim if is_own(old @flower) {
    @kept is some(last) and last.value == Recipe.for_flower(old @flower)
  } else {
    identical(@kept, old @kept)
  }

  // A blank flower never pushes an inked one out.
  claim if (old @flower).stains.is_empty() { identical(@kept, old @kept) }

  if is_own(@flower) { @kept = Frozen.of(Recipe.for_flower(@flower)) }
  @flower = other
}

// It stays kept unless it changes places with another, so washing it can't lose it.
pub fn Desk.bring_back(edit self) {
  last = @kept?.value.follow() else return
  @replace_with(last)
}

fn is_own(made: Flower) -> Bool {
  made.has_ink() and not Example.all.any(it => it.matches(made))
}
