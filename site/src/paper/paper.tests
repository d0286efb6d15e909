import ../support/sample_papers {
  Sample, folded_at_random, lily_bud, lily_with, most_folds, most_layers, star_bud,
}
import ./crease { Crease }
import ./layer { Part }

fn stack_at(sheet: Paper, point: Point) -> List<(Part, Bool)> {
  sheet.layers.filter(it => it.outline.contains(point)).map(it => (it.part, it.is_face_up()))
}

// Lifts the paper above this height, by a grip on the flower's upright axis.
fn fold_down(sheet: Paper, y: Int, grip: Int) -> Paper {
  held = sheet.top_layer_at(Point(0, grip)) else panic("there's no paper there")
  sheet.folded(Fold { crease: Crease.through(Point(0, y), 0.0), held: [held] })
}

test "petals stack face down in the order they're folded" {
  expect stack_at(lily_with([4, 0, 1]), Point(0, 0))
    == [(:petal(1), false), (:petal(0), false), (:petal(4), false), (:heart, true)]
}

test "a petal folds without its neighbors, though the crease's line crosses them" {
  expect lily_with([0]).open_petals() == [1, 2, 3, 4, 5]
  expect lily_with([0]).tuck(0) is none
}

test "the top petal's tip folds back alone" {
  bent = fold_down(lily_with([1, 3]), -100_000, -200_000)
  expect stack_at(bent, Point(0, 0))
    == [(:petal(3), true), (:petal(3), false), (:petal(1), false), (:heart, true)]
  expect stack_at(bent, Point(0, -200_000)) == [(:petal(1), false), (:heart, true)]
}

test "a lower petal's tip takes what lies on it" {
  bent = fold_down(lily_with([3, 1]), -100_000, -200_000)
  expect bent.layers.any(it => it.part == :petal(1) and it.hinges.size == 2)
}

test "folding the bud in half turns its stack upside down" {
  halved = fold_down(lily_with([0, 3]), 0, -300_000)
  expect stack_at(halved, Point(0, 50_000)) == [
    (:heart, false), (:petal(0), true), (:petal(3), true),
    (:petal(3), false), (:petal(0), false), (:heart, true),
  ]
}

expect fold_down(Paper(:lily), -500_000, -300_000) fails Refusal.nothing_lifted
expect fold_down(Paper(:lily), 500_000, 0) fails Refusal.nothing_left

test "a petal can't be opened out of turn by folding it back along its crease" {
  back = Fold { crease: Crease.through(Point(0, -365_000), 180.0), held: [1] }
  expect lily_with([0, 3]).folded(back) fails Refusal.nothing_left
}

test "there's a limit to the folds" {
  var rolled = Paper(:lily)
  for turn in 1..=30 {
    y = -1_000_000 + turn * 15_000
    rolled = fold_down(rolled, y, y - 5000)
  }

  expect fold_down(rolled, -400_000, -450_000) fails Refusal.too_thick
}

test "there's a limit to the layers" {
  halve = Fold {
    crease: Crease.through(middle, 0.0),
    held: List.filled_by(72, index => Int(index)),
  }

  quartered = lily_bud.folded(halve).folded(Fold { ..halve, crease: Crease.through(middle, 90.0) })
  eighth = quartered.folded(Fold { ..halve, crease: Crease.through(middle, 135.0) })
  expect eighth.layers.size == 56
  expect eighth.folded(Fold {
    ..halve,
    crease: Crease.through(middle, 157.5),
  }) fails Refusal.too_thick
}

test "folding never loses paper" (sample: Sample) {
  set_time_limit(120s)
  sheet = sample.paper()
  before = Paper(sheet.species).layers.sum(it => it.outline.area())
  after = sheet.layers.sum(it => it.outline.area())
  expect (after / before).is_near(1.0, 1e-4)
}

test "folding never tears paper" (sample: Sample) {
  set_time_limit(120s)
  layers = sample.paper().layers
  outlines = layers.map(it => it.flat_outline())
  for later, one in layers {
    for earlier, other in layers[..later] {
      if not outlines[later].borders(outlines[earlier]) { continue }
      for corner in outlines[later].corners {
        if outlines[earlier].corners.all(it => it.distance_to(corner) > 20.0) { continue }
        expect layer.folded(corner, one.hinges).distance_to(layer.folded(corner, other.hinges))
          < 1000.0
      }
    }
  }
}

test "a fold is named for what it moved" {
  halved = fold_down(lily_with([3]), 0, -300_000)
  expect halved.name_of_fold(0) == "Petal 4" and halved.name_of_fold(1) == "Heart and four petals"
}

// Folds along a level line, holding every layer that's beyond it.
fn fold_all_above(sheet: Paper, y: Int) -> Paper {
  held = List.filled_by(sheet.layers.size, index => Int(index))
  sheet.folded(Fold { crease: Crease.through(Point(0, y), 0.0), held })
}

test "a fold of several parts counts each petal once, in words" {
  (sheet, y, name) = each(
    (lily_with([0]), -450_000, "Two petals"),
    (fold_all_above(Paper(:lily), -480_000), -420_000, "Three petals"),
    (star_bud.paper(), 0, "Heart and twelve petals"),
  )
  expect fold_all_above(sheet, y).name_of_fold(sheet.folds.size) == name
}

// The second fold turns down a corner where the first crease meets a petal's base.
expect folded_at_random(:lily, 2, 199).name_of_fold(1) == "Heart and one petal"

expect Species.all.all(kind => kind.petals < numbers.size)

test "the samples reach a whole Star bud, and the limits on folds and layers" {
  expect star_bud.paper().layers.count(it => it.outline.contains(Point(0, 0))) == 13
  expect most_folds.paper().folds.size == 30 and most_layers.paper().layers.size == 72
}
