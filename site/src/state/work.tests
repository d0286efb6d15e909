import json
import test_tabs { BrowserTab, css, open_tab, wait }
import ../gestures {
  blot, face_down, open_saved, open_star_bud, open_studio, open_two_fold_bud, rub_the_middle,
}
import ../ink/stroke { Dab }
import ../paper/point { Point }
import ../paper/samples { lily_with }

with test_tabs

test "folds and ink outlast a reload" {
  tab = open_two_fold_bud()
  blot(tab, 30, 100, 10ms)
  ink = tab.attribute(css("#ink-0 .copy"), "d")
  tab.reload()
  expect face_down(tab) == ["Petal 1", "Petal 4"]
  expect tab.attribute(css("#ink-0 .copy"), "d") == ink and tab.is_visible("Float it open")
}

test "an undone fold stays undone after a reload" {
  tab = open_tab("/")
  tab.click("Fold every petal")
  tab.click("Undo")
  tab.click("Undo")
  tab.click("Redo")
  tab.reload()
  expect tab.count(css(".folds li")) == 5
}

test "two tabs share a flower, and neither can undo the other's work" {
  (first, second) = (open_tab("/"), open_tab("/"))
  first.click("Blossom")
  wait(1s)
  second.click("Fold every petal")
  wait(5s)
  expect first.count(css(".folds .closed")) == 5 and first.is_disabled("Undo")
}

test "saved text that makes no sense gives a fresh flower" {
  tab = open_tab("/")
  tab.store(:local, "flower", `{"kind": "star", "folds": 7}`)
  tab.reload()
  expect tab.count(css(".resting .layer")) == 7
}

test "a flower that's full of ink says so, and takes no more" {
  tab = open_tab("/")
  soaked = Stroke { color: :jade, brush: :fine, dabs: List.filled(7999, Dab { at: Point(0, 0) }) }
  tab.store(:local, "flower", json.encode(Recipe { strokes: [soaked] }))
  tab.reload()
  for _ in 0..2 { tab.press_in(css("#surface"), "space") }
  expect tab.is_visible("This flower can't hold any more ink.") and tab.count(css(".copy")) == 2
}

const bring_back = "Bring back my last flower"

// The page is left on the Float step.
fn save_picture(tab: BrowserTab) -> Text {
  tab.click("Float")
  tab.click("Save a picture")
  (tab.downloads().last() else panic("nothing was saved")).text()
}

test "an inked flower comes back after examples, a reload and a new flower in another tab" {
  set_time_limit(5m)
  tab = open_star_bud()
  rub_the_middle(tab, 5)
  tab.pointer_up()
  picture = save_picture(tab)
  for button in ["New flower", "Peacock", "Fold", "Lily", "Lace"] { tab.click(button) }
  tab.reload()
  tab.click("Fold")
  tab.click(bring_back)
  expect save_picture(tab) == picture

  second = open_studio()
  second.click("Float")
  second.click("New flower")
  second.close()
  wait(1s)
  expect tab.count(css(".copy")) == 0
  tab.click("Fold")
  tab.click(bring_back)
  expect save_picture(tab) == picture
}
