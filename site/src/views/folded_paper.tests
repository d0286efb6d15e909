import test_tabs { BrowserTab, css, wait }
import ../paper/species { Species }
import ../support/flap_model { Swing }
import ../support/gestures { move_to, open_saved, open_studio, press, pull_middle_to, saved_recipe }
import ../support/sample_papers { crumpled, folded_at_random, largest, most_folds }
import ../support/sample_strokes { all_the_ink, scribbles }
import ../support/stage_reader { holds_its_paper, view_of }

with test_tabs

// Chromium can't take a screenshot until it has painted the page, so one shows that it isn't stuck.
// These tests catch a hang, but time no frames. slow/opening.sh does that.
test "the page keeps drawing while the flower's middle is pulled off the stage" {
  set_time_limit(120s)
  (width, x, y) = each((1280, 0, 700), (390, 0, 700), (1280, 500, 0))
  tab = open_studio()
  tab.resize(width, 800)
  pull_middle_to(tab, x, y)
  wait(1s)
  tab.screenshot("held")
  expect tab.count(css(".flap")) == 2 and not tab.overflows_horizontally(css("html"))
  tab.pointer_up()
  wait(2s)
  expect tab.count(css(".flap")) == 0 and tab.count(css(".folds .closed")) == 1
  expect not tab.overflows_horizontally(css("html"))
}

// Opens the flower on the pond and folds it again, and looks at every frame with a flap in it.
fn watch_swings(tab: BrowserTab, folds: Int, look: fn()) {
  for (button, ending) in [("Float", ".folds .open"), ("Fold it again", ".folds .closed")] {
    tab.click(button)
    for _ in 0..20 * folds {
      if tab.count(css(ending)) == folds { break }
      wait(250ms)
      if tab.count(css(".flap")) > 0 { look() }
    }

    expect tab.count(css(ending)) == folds
  }
}

test "every flap is wholly inside the drawings that swing it" {
  set_time_limit(120s)
  tab = open_saved(folded_at_random(each(Species.all), 3, each(0..4)))
  watch_swings(tab, 3, () => {
    expect holds_its_paper(tab, ".flap-shadow + .flap") and holds_its_paper(tab, ".flap + .flap")
  })
}

// The first crease is 329 from the middle, and the second swings part of that flap again.
fn with_wide_folds(kind: Species) -> Paper {
  turn = u16(kind.petals)
  crumpled(kind, [:bend(0, turn, 8), :bend(0, turn + 5, 0)])
}

test "Chromium keeps painting while any flower's widest folds open and close" {
  set_time_limit(120s)
  sheet = with_wide_folds(each(Species.all))
  tab = open_saved(sheet, if each(false, true) { scribbles(sheet.layers, 1) } else { [] })
  tab.resize(390, 800)
  watch_swings(tab, 2, () => tab.screenshot("swinging"))
}

test "it keeps painting those folds with all the ink that a flower can hold" {
  set_time_limit(5m)
  sheet = with_wide_folds(:lily)
  tab = open_saved(sheet, all_the_ink(sheet.layers))
  tab.resize(390, 800)
  watch_swings(tab, 2, () => tab.screenshot("soaked"))
  expect tab.count(css(".copy")) > 80
}

test "it keeps painting while the largest flowers open with ink on every layer" {
  set_time_limit(5m)
  sheet = each(largest).paper()
  tab = open_saved(sheet, scribbles(sheet.layers, 1))
  tab.resize(390, 800)
  tab.click("Float")
  var painted = Set<Int>()
  for _ in 0..10 * sheet.folds.size {
    wait(250ms)
    fold = tab.count(css(".folds .closed"))
    if tab.count(css(".flap")) == 0 or painted.has(fold) { continue }
    tab.screenshot("opening")
    painted.add(fold)
  }

  expect painted.size == sheet.folds.size and tab.count(css(".folds .open")) == sheet.folds.size
}

test "pulling the middle of an inked flower lifts nothing, and the page keeps drawing" {
  set_time_limit(120s)
  sheet = Paper(:lily)
  tab = open_saved(sheet, scribbles(sheet.layers, 1))
  tab.click("Fold")
  wait(2s)
  pull_middle_to(tab, 0, 700)
  tab.screenshot("held-inked")
  expect tab.count(css(".flap")) == 0
  tab.pointer_up()
  expect tab.is_visible("The ink has set these folds. Wash it off to fold again.")
}

// Sets the slider, and checks each frame until the flower stops. The folds that swung are returned.
fn swings_until_open(tab: BrowserTab, sheet: Paper, open: Int) -> List<Int> {
  tab.type("Folds to open", "{open}")
  goal = sheet.folds.size - open
  var swung = List<Int>(), last_degrees = 0.0
  for _ in 0..10 * sheet.folds.size {
    fold = tab.count(css(".folds .closed"))
    if tab.count(css(".flap")) > 0 {
      swing = Swing.on_stage(tab)
      swing.check(sheet, fold)
      if swung.last() == fold { expect (swing.degrees() > last_degrees) == (fold < goal) }
      if swung.last() != fold { swung.push(fold) }
      last_degrees = swing.degrees()
    } else if fold == goal {
      break
    }

    wait(500ms)
  }

  swung
}

test "each flap turns about its own crease, the last one first, and comes down where it will lie" {
  set_time_limit(120s)
  sheet = folded_at_random(each(Species.all), 4, each(0..2))
  tab = open_saved(sheet)
  tab.click("Float")
  expect swings_until_open(tab, sheet, 3) == [3, 2, 1]
  expect swings_until_open(tab, sheet, 1) == [1, 2]
  expect swings_until_open(tab, sheet, 4) == [2, 1, 0]
  expect swings_until_open(tab, sheet, 0) == [0, 1, 2, 3]
}

test "thirty folds open in reverse, and close again in order" {
  set_time_limit(10m)
  sheet = most_folds.paper()
  tab = open_saved(sheet)
  tab.click("Float")
  in_order = List<Int>.filled_by(30, fold => fold)
  expect swings_until_open(tab, sheet, 30) == in_order.reversed()
  expect swings_until_open(tab, sheet, 0) == in_order
}

// The view holds still during a drag, so these flaps need larger drawings than the stage's.
test "a flap that's pulled off the stage turns about its crease, while it's held and as it falls" {
  set_time_limit(120s)
  (kind, keys) = each(
    (Species.lily, ["down", "down"]),
    (Species.lotus, ["left", "left"]),
    (Species.star, ["right", "up"]),
    (Species.blossom, ["left", "down"]),
  )
  tab = open_saved(Paper(kind))
  tab.focus(css("#surface"))
  tab.key_down("space")
  for _ in 0..6 {
    for key in keys { tab.press(key) }
  }

  var swings: List<Swing> = [Swing.on_stage(tab)]
  expect swings[0].is_wider_than(view_of(tab, "#surface"))
  tab.set_frame_rate(50)
  tab.key_up("space")
  for _ in 0..50 {
    wait(20ms)
    if tab.count(css(".flap")) > 0 { swings.push(Swing.on_stage(tab)) }
  }

  saved = saved_recipe(tab).follow() else panic("not saved")
  for swing in swings { swing.check(saved.paper, 0) }
  expect swings[swings.size - 1].degrees() > 179.0
}

// This is the one check of where the browser itself puts a flap, style sheets and all.
test "Chromium lays a wide flap down just where it then rests" {
  set_time_limit(120s)
  tab = open_studio()
  tab.resize(each(1280, 390), 800)
  press(tab, 0, 0)
  move_to(tab, 300, 500)
  tab.pointer_up()

  // Taking hold of the paper again keeps the camera still.
  press(tab, 0, -500)
  tab.set_frame_rate(200)
  var falling = tab.bounding_boxes(css(".flap + .flap .face"))
  for _ in 0..200 {
    wait(5ms)
    if tab.count(css(".flap")) == 0 { break }
    falling = tab.bounding_boxes(css(".flap + .flap .face"))
  }

  landed = tab.bounding_boxes(css(".resting .face-down .face"))
  expect landed.size == falling.size
  for index, box in landed {
    last = falling[index]
    gaps = [box.x - last.x, box.y - last.y, box.width - last.width, box.height - last.height]
    expect gaps.all(pixels => pixels.abs() < 1.0)
  }
}
