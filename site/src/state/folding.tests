import test_tabs { BrowserTab, css, wait }
import ../support/gestures {
  face_down, move_to, open_saved, open_studio, press, pull_middle_to, tap,
}
import ../support/sample_papers { most_layers }

with test_tabs

test "petals fold in any order, by a drag, a tap or a ruled crease" {
  tab = open_studio()
  press(tab, 0, 800)
  move_to(tab, 10, -100)
  expect tab.count(css(".flap")) == 2
  tab.pointer_up()
  tap(tab, 600, -350)
  press(tab, -300, -800)
  move_to(tab, 300, -800)
  tab.pointer_up()
  wait(1s)
  expect face_down(tab) == ["Petal 4", "Petal 2", "Petal 1"]
  expect tab.count(css(".resting .layer")) == 8 and tab.count(css(".suggestion")) == 4
}

test "Escape drops a drag, and so does going back to its start" {
  tab = open_studio()
  press(tab, 0, 800)
  move_to(tab, 0, 0)
  if each(true, false) { tab.press("escape") } else { move_to(tab, 0, 800) }
  tab.pointer_up()
  wait(1s)
  expect face_down(tab).is_empty() and tab.count(css(".flap")) == 0 and tab.is_disabled("Undo")
}

test "a second finger doesn't disturb the first" {
  tab = open_studio()
  surface = css("#surface")
  tab.finger_down(surface, 0.0, 800_000.0)
  tab.finger_down(surface, 0.0, -800_000.0, finger: 2)
  tab.finger_up(finger: 2)
  tab.finger_move(surface, 0.0, -100_000.0)
  tab.finger_up()
  wait(1s)
  expect face_down(tab) == ["Petal 4"]
}

test "a fold that would turn the whole flower over is refused" {
  tab = open_studio()
  press(tab, 0, 300)
  move_to(tab, 0, 900)
  tab.pointer_up()
  expect tab.is_visible("Some of the flower's heart has to stay on the table.")
  expect tab.is_disabled("Undo")
}

test "the middle can't be pulled so far that the whole heart comes with it" {
  set_time_limit(120s)
  tab = open_studio()
  pull_middle_to(tab, 0, 800)
  tab.pointer_up()
  expect tab.is_visible("Some of the flower's heart has to stay on the table.")
  expect tab.is_disabled("Undo")
}

fn fold_by_hand(tab: BrowserTab, from: (Int, Int), to: (Int, Int)) {
  press(tab, from.0, from.1)
  move_to(tab, to.0, to.1)
  tab.pointer_up()
  wait(3s)
}

test "a Star bud can be halved twice, and is then too thick to halve again" {
  set_time_limit(120s)
  tab = open_studio()
  for button in ["Star", "Fold every petal"] { tab.click(button) }
  wait(8s)
  fold_by_hand(tab, (0, -300), (0, 300))
  fold_by_hand(tab, (-300, 100), (300, 100))
  expect tab.texts(css(".folds li"))[12..] == ["Heart and twelve petals", "Heart and twelve petals"]
  expect tab.count(css(".resting .layer")) == 52
  fold_by_hand(tab, (300, 20), (20, 300))
  expect tab.is_visible("The paper is too thick to take that fold.")
  expect tab.count(css(".folds li")) == 14
}

test "a petal with a folded tip is still tucked in with the rest" {
  tab = open_studio()
  press(tab, 0, -950)
  move_to(tab, 0, -650)
  tab.pointer_up()
  tab.click("Fold every petal")
  expect tab.texts(css(".folds li"))[..3] == ["Petal 1", "Petal 1", "Petal 2"]
}

test "the camera holds still while the paper is held" {
  tab = open_studio()
  before = tab.attribute(css("#surface"), "viewBox")
  tab.click("Fold every petal")
  press(tab, 0, -300)
  wait(5s)
  expect tab.attribute(css("#surface"), "viewBox") == before
  tab.pointer_up()
  wait(1s)
  expect tab.attribute(css("#surface"), "viewBox") != before
}

test "a flap swings up toward the viewer, around its crease" {
  tab = open_studio()
  press(tab, 0, 800)
  move_to(tab, 0, -100)
  style = tab.attribute(css(".flap-shadow + .flap"), "style") else ""

  // The crease is at 365, in a view that runs from -1120 to 1120.
  expect style.contains("transform-origin: 50% 66.29")
    and style.contains("rotate3d(10000, 0, 0, 162.8")
}

// On a phone or a desk, every name is inside its box, and every box is inside the list.
fn expect_whole_names(tab: BrowserTab) {
  for width in [320, 390, 1280] {
    tab.resize(width, 800)
    expect not tab.overflows_horizontally(css("html"))
    expect not tab.overflows_horizontally(css(".folds"))
    for row in 1..=tab.count(css(".folds li")) {
      expect not tab.overflows_horizontally(css(".folds li:nth-child({row})"))
    }
  }
}

test "a fold of several parts is listed by what it lifted" {
  set_time_limit(120s)
  tab = open_studio()
  tab.resize(1280, 800)
  tab.click("Lotus")
  tap(tab, 800, 0)
  tap(tab, 0, 800)
  press(tab, 230, 230)
  move_to(tab, -560, -560)
  tab.pointer_up()
  for step in ["Fold", "Float"] {
    tab.click(step)
    expect tab.texts(css(".folds li")) == ["Petal 3", "Petal 5", "Heart and seven petals"]
    expect_whole_names(tab)

    // The footer sticks to the foot of a phone's window. Fold's list starts below that.
    tab.resize(390, 800)
    if step == "Fold" { tab.scroll_by(css(".lead"), 0.0, 400.0) }
    expect not tab.bounding_box(css(".folds")).overlaps(tab.bounding_box(css("footer")))
  }
}

test "long names that follow each other are all listed whole" {
  set_time_limit(120s)
  tab = open_saved(most_layers.paper())
  expect tab.texts(css(".folds li")).count(name => name.ends_with("petals")) >= 3
  expect_whole_names(tab)
}
