// Folded flowers for other tests to use.
import random
import ../paper/aim { fold_for_drag }
import ../paper/crease { Crease }
import ../paper/flap { Fold }
import ../paper/layer { Layer }
import ../paper/paper { Paper }
import ../paper/point { Point }
import ../paper/polygon { hair }
import ../paper/species { Species, flower_radius }

// A lily with these petals tucked in, in this order.
pub fn lily_with(petals: [Int]) -> Paper {
  var lily = Paper(:lily)
  for petal in petals {
    lily = lily.folded(lily.tuck(petal) else panic("it's tucked in already")) catch _ {
      panic("it was refused")
    }
  }

  lily
}

pub const lily_bud = lily_with([0, 1, 2, 3, 4, 5])

// Where the layers under that bud's middle lie when it's open, from the top down, in thousands of
// steps.
pub const lily_middles: List<(Int, Int)> = [
  (-632, -365), (-632, 365), (0, 730), (632, 365), (632, -365), (0, -730), (0, 0),
]

// A flat lily whose top is folded down across its Heart, 150 below the middle. That brings the
// Heart over the base of Petal 4, and Petal 1 over its tip.
pub fn lily_folded_across() -> Paper {
  Paper(:lily).folded(Fold { crease: Crease.through(Point(0, 150_000), 0.0), held: [0] }) catch _ {
    panic("it was refused")
  }
}

// A step that a test can generate. A `bend` takes a layer by its center, and folds it anyhow. A
// `pull` drags that center as a hand would, so its crease may snap onto an earlier one.
pub type Step =
  | tuck(petal: u8)
  | bend(layer: u8, angle: u16, margin: u8)
  | pull(layer: u8, angle: u16, length: u8)

// Paper that a test can generate. Random steps seldom make a whole bud or reach a limit, so two of
// the cases set out to.
pub type Sample =
  | from_flat(Species, List<Step>)
  | from_bud(Species, seed: u8, List<Step>)
  | at_the_limit(Species, seed: u16)

pub fn Sample.paper(self) -> Paper {
  match self {
    :from_flat(kind, steps) => crumpled(kind, steps)
    :from_bud(kind, seed, steps) => after_steps(whole_bud(kind, seed), steps)
    :at_the_limit(kind, seed) => folded_to_the_limit(kind, seed)
  }
}

// The largest flowers are a whole Star bud, a bud with 30 folds and one with 72 layers. They're
// written out so that every run tries them.
pub const star_bud = Sample.from_bud(:star, 0, [])
pub const most_folds = Sample.at_the_limit(:lily, 0)

pub const most_layers = Sample.from_bud(:star, 0, [
  :bend(1, 37, 103), :bend(3, 194, 187), :bend(11, 92, 119), :bend(19, 330, 108),
])

pub const largest = [star_bud, most_folds, most_layers]

pub fn crumpled(kind: Species, steps: [Step]) -> Paper { after_steps(Paper(kind), steps) }

// A step that's refused is skipped.
fn after_steps(start: Paper, steps: [Step]) -> Paper {
  var sheet = start
  for step in steps {
    fold = fold_for(step, sheet) else continue
    sheet = sheet.folded(fold) catch _ { continue }
  }

  sheet
}

fn whole_bud(kind: Species, seed: Int) -> Paper { tucked_in(Paper(kind), seed) }

// Tucks in every petal, in a random order.
fn tucked_in(sheet: Paper, seed: Int) -> Paper {
  var tucks = List<Step>.filled_by(sheet.species.petals, petal => :tuck(u8(petal)))
  var dice = random.new(seed)
  dice.shuffle(edit tucks)
  after_steps(sheet, tucks)
}

// A flower that's folded across its heart so that the farthest petal's tip lands here. That petal's
// neighbors are tucked in first, or they'd reach farther.
pub fn with_tip_at(kind: Species, target: Point) -> Paper {
  tips = List.filled_by(kind.petals, petal => Point.polar(kind.angle(petal), flower_radius))
  tip = tips.max_by(it => it.distance_to(target)) else panic("it has no petals")
  var tucks = List<Step>()
  for petal, other in tips {
    if other != tip and other.distance_to(tip) < 1.3 * flower_radius {
      tucks.push(:tuck(u8(petal)))
    }
  }

  sheet = crumpled(kind, tucks)
  heart = sheet.layers.find_where(it => it.part == :heart) else panic("it has no heart")
  crease = Crease.through(tip.toward(target, 0.5), target.angle_to(tip))
  sheet.folded(Fold { crease, held: [heart] }) catch _ { panic("it was refused") }
}

// A bud with thirty folds, or nearly. Folding a bud soon uses up its layers, so its corners are
// turned down before they're tucked in.
fn folded_to_the_limit(kind: Species, seed: Int) -> Paper {
  var sheet = Paper(kind), dice = random.new(seed)
  for _ in 0..300 {
    if sheet.folds.size + kind.petals == 30 { break }
    held = dice.below(sheet.layers.size)
    outline = sheet.layers[held].outline
    corner = outline.corners[dice.below(outline.corners.size)]
    on_crease = corner.toward(outline.center(), 0.1 + 0.7 * dice.float())
    crease = Crease.through(on_crease, outline.center().angle_to(corner))
    next = sheet.folded(Fold { crease, held: [held] }) catch _ { continue }
    is_small = next.layers.size <= sheet.layers.size + 3
    if is_small and next.layers.count(it => it.part == :heart) == 1 { sheet = next }
  }

  tucked_in(sheet, seed)
}

// Paper with this many folds, made at random. It's for page tests, which are too slow to run on
// hundreds of generated inputs. The first fold goes through the heart, since those reach farthest.
pub fn folded_at_random(kind: Species, folds: Int, seed: Int) -> Paper {
  var sheet = Paper(kind), dice = random.new(u32(seed * 100 + kind.petals))
  while sheet.folds.size < folds {
    (pick, turn, margin) = (u8(dice.below(256)), u16(dice.below(360)), u8(dice.below(256)))
    step: Step = if sheet.folds.is_empty() {
      :bend(0, turn, margin)
    } else if dice.below(3) == 0 {
      :tuck(pick)
    } else {
      :bend(pick, turn, margin)
    }

    sheet = sheet.folded(fold_for(step, sheet) else continue) catch _ { continue }
  }

  sheet
}

fn fold_for(step: Step, sheet: Paper) -> Fold? {
  match step {
    :tuck(petal) => sheet.tuck(Int(petal) % sheet.species.petals)
    :bend(index, turn, margin) => {
      held = Int(index) % sheet.layers.size
      grip = sheet.layers[held].outline.center()
      angle = F64(turn) * 37.0
      on_crease = grip.plus(Point.polar(angle, -F64(Int(margin) * 41 % 400 + 1) * 1000.0))
      Fold { crease: Crease.through(on_crease, angle), held: [held] }
    }
    :pull(index, turn, length) => {
      grip = sheet.layers[Int(index) % sheet.layers.size].outline.center()
      way = Point.polar(F64(turn) * 37.0, F64(Int(length) * 41 % 800 + 60) * 1000.0)
      fold_for_drag(sheet, grip, grip.plus(way))
    }
  }
}

// Whether a point is so near an edge that rounding decides which side it falls on.
pub fn is_on_an_edge(layers: [Layer], spot: Point) -> Bool {
  layers.any(it => it.outline.touches(spot, 2.0 * hair))
}

// A random point of a random layer, so that small layers are tried as often as large ones.
pub fn spot_on(layers: [Layer], edit dice: random.Rng) -> Point {
  outline = layers[dice.below(layers.size)].outline
  index = dice.below(outline.corners.size)
  next = outline.corners[(index + 1) % outline.corners.size]
  outline.center().toward(outline.corners[index].toward(next, dice.float()), dice.float().sqrt())
}
