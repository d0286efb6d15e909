import test_tabs { BrowserTab, css, wait }
import ../paper/point { Point }
import ../paper/polygon { Bounds }
import ../paper/species { Species }
import ../support/gestures {
  blot, face_down, move_to, open_saved, open_studio, open_two_fold_bud, press, tap,
}
import ../support/sample_papers { folded_at_random, largest, lily_with }
import ../support/stage_reader {
  first_screen, holds_its_paper, is_uncovered, numbers_in, paper_in, resting_outlines, view_of,
}

with test_tabs

fn float_three_petals() -> BrowserTab {
  tab = open_studio()
  for (x, y) in [(0, 800), (-600, -350), (600, -350)] { tap(tab, x, y) }
  tab.click("Float")
  tab
}

// The parts that swing in the next six seconds. The list of folds has to agree with the drawing.
fn watch_flaps(tab: BrowserTab) -> List<Text> {
  var seen = List<Text>()
  for _ in 0..24 {
    wait(250ms)
    if tab.count(css(".flap")) == 0 { continue }
    part = tab.attribute(css(".flap .face-down"), "data-part") else ""
    expect tab.texts(css(".folds .moving")) == [part]
    if seen.last() != part { seen.push(part) }
  }

  seen
}

test "folds open in the reverse of their order, and close again in it" {
  set_time_limit(120s)
  tab = float_three_petals()
  expect tab.texts(css(".folds .closed")) == ["Petal 4", "Petal 6", "Petal 2"]
  expect watch_flaps(tab) == ["Petal 2", "Petal 6", "Petal 4"]
  expect tab.is_visible("3 of 3 folds open") and face_down(tab).is_empty()
  tab.click("Fold it again")
  expect watch_flaps(tab) == ["Petal 4", "Petal 6", "Petal 2"]
  expect tab.is_visible("0 of 3 folds open")
}

test "no frame is spent between one flap and the next" {
  set_time_limit(120s)
  tab = open_saved(lily_with([0, 2, 4]))
  for (button, ending) in [("Float", "3 of 3 folds open"), ("Fold it again", "0 of 3 folds open")] {
    tab.click(button)
    always(
      () => tab.count(css(".folds .closed")) is 0 | 3 or tab.count(css(".flap")) == 2,
      () => wait(6s),
    )
    expect tab.is_visible(ending)
  }
}

test "the slider holds the flower partly open" {
  set_time_limit(120s)
  tab = float_three_petals()
  tab.type("Folds to open", "1")
  wait(5s)
  expect tab.is_visible("1 of 3 folds open") and face_down(tab) == ["Petal 4", "Petal 6"]
  expect tab.texts(css(".folds .open")) == ["Petal 2"]
}

// Where the stage draws a layer's ink that's this deep, to the nearest ten thousand steps.
fn drawn_at(tab: BrowserTab, layer: Int, depth: Int) -> (F64, F64)? {
  path = try tab.attribute(css("[clip-path='url(#zone-{layer}-{depth})'] .copy"), "d")
  matrix = try tab.attribute(css(".layer:has([href='#ink-{layer}'])"), "transform")
  [x, y] = numbers_in(path[1..].cut('m').0) else return none
  [a, b, c, d, e, f] = numbers_in(matrix[7..].cut(')').0) else return none
  (((a * x + c * y + e) / 1e4).round() * 10.0, ((b * x + d * y + f) / 1e4).round() * 10.0)
}

test "the copies part as the flower opens, and meet when it's folded again" {
  set_time_limit(120s)
  tab = open_two_fold_bud()
  blot(tab, 30, 100, 200ms)
  tab.click("Float it open")
  wait(5s)
  expect [0, 1, 2].filter_map(depth => drawn_at(tab, depth, depth))
    == [(30.0, 630.0), (30.0, -830.0), (30.0, 100.0)]
  tab.click("Fold it again")
  wait(3s)
  expect [0, 1, 2].all(depth => drawn_at(tab, depth, depth) == (30.0, 100.0))
}

test "Undo on the pond takes away the fold that's opening" {
  tab = open_studio()
  tab.click("Fold every petal")
  tab.click("Float")
  wait(750ms)
  expect tab.texts(css(".folds .moving")) == ["Petal 6"]
  tab.click("Undo")
  wait(10s)
  expect tab.is_visible("5 of 5 folds open")
}

test "a flat flower has nothing to open" {
  tab = open_studio()
  expect tab.count(css(".pond")) == 0
  tab.click("Float")
  expect tab.count(css(".pond")) == 1
  expect tab.is_visible("There are no folds to open. Go back and fold some petals first.")
}

// Whether a corner of the paper is drawn here, to within the pixel that a drag is rounded to.
fn has_corner_at(tab: BrowserTab, x: Int, y: Int) -> Bool {
  paper_in(tab, ".resting").any(corner => corner.distance_to(Point(x * 1000, y * 1000)) < 6000.0)
}

test "paper that's folded out past the petals' tips comes back into view" {
  set_time_limit(120s)
  (width, (x, y), (tip_x, tip_y)) =
    each((1280, (0, 700), (0, 1700)), (390, (0, 700), (0, 1700)), (1280, (500, 0), (1366, 500)))
  tab = open_studio()
  tab.resize(width, 800)
  first_view = view_of(tab, "#surface")
  press(tab, 0, 0)
  move_to(tab, x, y)
  wait(1s)
  expect view_of(tab, "#surface") == first_view
  tab.pointer_up()
  wait(2s)
  expect has_corner_at(tab, tip_x, tip_y) and holds_its_paper(tab, ".resting")

  // The tip can be taken hold of.
  press(tab, tip_x * 97 / 100, tip_y * 97 / 100)
  move_to(tab, tip_x * 80 / 100, tip_y * 80 / 100)
  expect tab.count(css(".flap")) == 2
  tab.press("escape")
  tab.pointer_up()

  tab.click("Undo")
  wait(2s)
  expect view_of(tab, "#surface") == first_view
  expect face_down(tab).is_empty() and tab.count(css(".suggestion")) == 6
}

test "a flower at rest is all on the stage, in every step and with any number of folds open" {
  set_time_limit(120s)
  tab = open_saved(folded_at_random(each(Species.all), 3, each(0..4)))
  for name in ["Fold", "Ink", "Fold", "Float"] {
    tab.click(name)
    wait(8s)
    expect holds_its_paper(tab, ".resting") and view_of(tab, "#surface") == view_of(tab, ".resting")
  }

  for open in [1, 2, 0, 3] {
    tab.type("Folds to open", "{open}")
    wait(8s)
    expect tab.is_visible("{open} of 3 folds open") and holds_its_paper(tab, ".resting")

    // The camera backs away only if it has to.
    if open > 0 and first_screen.holds(Bounds.around(paper_in(tab, ".resting"))) {
      expect view_of(tab, "#surface") == first_screen
    }
  }
}

test "the largest flowers are all on the stage too, shut, half open and flat" {
  set_time_limit(5m)
  sheet = each(largest).paper()
  tab = open_saved(sheet)
  tab.set_frame_rate(2)
  for name in ["Ink", "Fold"] {
    tab.click(name)
    wait(3s)
    expect holds_its_paper(tab, ".resting")
  }

  tab.click("Float")
  for open in [sheet.folds.size / 2, sheet.folds.size] {
    tab.type("Folds to open", "{open}")
    wait(30s)
    expect tab.is_visible("{open} of {sheet.folds.size} folds open")
    expect holds_its_paper(tab, ".resting")
  }
}

fn fold_middle_down() -> BrowserTab {
  tab = open_studio()
  tab.resize(1280, 800)
  press(tab, 0, 0)
  move_to(tab, 0, 700)
  tab.pointer_up()
  tab
}

test "a flap that's let go falls, even while the camera is held back" {
  tab = fold_middle_down()
  press(tab, 0, -500)
  wait(1s)
  expect tab.count(css(".flap")) == 0 and view_of(tab, "#surface") == first_screen
}

test "an outward fold takes ink, opens and closes in full view" {
  set_time_limit(120s)
  tab = fold_middle_down()
  tab.click("Ink")
  wait(2s)
  press(tab, 0, 850)
  wait(1s)
  expect tab.is_visible("Through 2 of 2 layers")
  expect tab.texts(css("li.soaked")) == ["Heart face down", "Petal 4 face up"]
  tab.pointer_up()

  tab.click("Float it open")
  wait(500ms)
  expect view_of(tab, "#surface").bottom > 1_700_000
  wait(4s)
  (heart, petal) = (5, 8)
  expect tab.is_visible("1 of 1 fold open") and view_of(tab, "#surface") == first_screen
  expect drawn_at(tab, heart, 0) == (0.0, -150.0) and drawn_at(tab, petal, 1) == (0.0, 850.0)

  tab.click("Fold it again")
  wait(3s)
  expect drawn_at(tab, heart, 0) == (0.0, 850.0) and drawn_at(tab, petal, 1) == (0.0, 850.0)
  expect holds_its_paper(tab, ".resting")
}

test "an outward fold is in view as soon as it's reloaded, and floats open" {
  set_time_limit(120s)
  tab = fold_middle_down()
  tab.reload()
  expect has_corner_at(tab, 0, 1700) and holds_its_paper(tab, ".resting")
  tab.click("Float")
  wait(3s)
  expect tab.is_visible("1 of 1 fold open")
}

test "a tip that's folded out to the top left corner is clear of Undo and Redo" {
  set_time_limit(120s)
  tab = open_studio()
  tab.resize(1280, 800)
  tab.click("Lotus")
  tap(tab, 800, 0)
  tap(tab, 0, 800)
  press(tab, 230, 230)
  move_to(tab, -560, -560)
  tab.pointer_up()
  wait(2s)
  expect has_corner_at(tab, -1037, -1037) and is_uncovered(tab, resting_outlines(tab))

  press(tab, -1025, -1025)
  move_to(tab, -800, -800)
  expect tab.count(css(".flap")) == 2
  tab.press("escape")
  tab.pointer_up()

  tab.click("Float")
  tab.type("Folds to open", "1")
  wait(4s)
  tab.type("Folds to open", "0")
  wait(4s)
  expect has_corner_at(tab, -1037, -1037) and is_uncovered(tab, resting_outlines(tab))

  tab.click("Fold")
  tab.click("Undo")
  wait(2s)
  expect view_of(tab, "#surface") == first_screen
}
