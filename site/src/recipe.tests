import ./support/sample_papers { largest }
import ./support/sample_strokes { all_the_ink, scribbles }

test "no saved text can make following it panic" (saved: Recipe) { _ = saved.follow() }

expect Recipe { strokes: [Stroke(:jade, :fine, Point(Int.max_value(), 0))] }.follow() is none

expect Recipe { folds: [Fold { crease: Crease.through(Point(0, 0), 0.0), held: [99] }] }.follow()
  is none

test "the largest flowers come back from their saved text with every copy in its place" {
  set_time_limit(120s)
  sheet = each(largest).paper()
  var made = Flower(sheet.species)
  for fold in sheet.folds { made.fold(fold) }
  for line in scribbles(sheet.layers, 1) { made.draw(line) }
  expect made.stains.size == 3
  expect json.decode<Recipe>(json.encode(Recipe.for_flower(made))).follow() == made
}

// The saved text of each of the largest flowers, for slow/opening.sh.
pub fn saved_full_of_ink() -> List<Text> {
  largest.map(sample => {
    sheet = sample.paper()
    json.encode(Recipe {
      kind: sheet.species,
      folds: sheet.folds,
      strokes: all_the_ink(sheet.layers),
    })
  })
}
