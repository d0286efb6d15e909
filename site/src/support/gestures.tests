// What a person does on the stage, for the page's tests. Places are in thousands of steps.
import json
import test_tabs { BrowserTab, css, open_blank_tab, open_tab, wait }
import ../ink/stroke { Stroke }
import ../paper/paper { Paper }
import ../paper/point { Point }
import ../recipe { Recipe }
import ./sample_papers { star_bud }

// A test's Chromium paints slowly, so the page gets few frames until they matter.
pub fn open_studio() -> BrowserTab {
  tab = open_tab("/")
  tab.set_frame_rate(4)
  tab
}

// Opens the page with this paper, and any ink on it, saved in the browser.
pub fn open_saved(sheet: Paper, strokes: [Stroke] = [], wet_count: Size = 0) -> BrowserTab {
  tab = open_blank_tab()
  tab.store(:local, "flower", json.encode(Recipe {
    kind: sheet.species,
    folds: sheet.folds,
    strokes,
    wet_count,
  }))

  tab.set_frame_rate(4)
  tab.visit("/")
  tab
}

pub fn move_to(tab: BrowserTab, x: Int, y: Int) {
  tab.point_at(css("#surface"), F64(x) * 1000.0, F64(y) * 1000.0)
}

pub fn press(tab: BrowserTab, x: Int, y: Int) {
  move_to(tab, x, y)
  tab.pointer_down()
}

// Takes hold of the flower's middle, and pulls it here in twenty moves without letting go.
pub fn pull_middle_to(tab: BrowserTab, x: Int, y: Int) {
  press(tab, 0, 0)
  for move in 1..=20 { move_to(tab, x * move / 20, y * move / 20) }
}

pub fn tap(tab: BrowserTab, x: Int, y: Int) {
  press(tab, x, y)
  tab.pointer_up()
  wait(1s)
}

// The parts that lie face down, from the bottom of the stack up.
pub fn face_down(tab: BrowserTab) -> List<Text> {
  var parts = List<Text>()
  for position in 1..=tab.count(css(".resting .layer")) {
    layer = css(".resting .face-down:nth-of-type({position})")
    if tab.count(layer) > 0 { parts.push(tab.attribute(layer, "data-part") else "") }
  }

  parts
}

// Folds the top petal and then the bottom one, and turns to the ink.
pub fn open_two_fold_bud() -> BrowserTab {
  tab = open_studio()
  tap(tab, 0, -800)
  tap(tab, 0, 800)
  tab.click("Ink the bud")
  wait(2s)
  tab
}

pub fn blot(tab: BrowserTab, x: Int, y: Int, dwell: Duration) {
  tab.set_frame_rate(50)
  press(tab, x, y)
  wait(dwell)
  tab.pointer_up()
  tab.set_frame_rate(4)
}

pub fn open_to_ink(sheet: Paper, strokes: [Stroke] = [], wet_count: Size = 0) -> BrowserTab {
  tab = open_saved(sheet, strokes, wet_count: wet_count)
  tab.resize(1280, 800)
  tab.click("Ink")
  wait(2s)
  tab
}

pub fn open_star_bud() -> BrowserTab { open_to_ink(star_bud.paper()) }

// It reaches three layers.
pub fn short_dot(tab: BrowserTab, x: Int, y: Int) { blot(tab, x, y, 90ms) }

// Presses the button with the mouse, and holds it for this long without letting go.
pub fn hold_squeeze(tab: BrowserTab, time: Duration) {
  tab.hover("Squeeze the bud")
  tab.pointer_down()
  wait(time)
}

pub fn squeeze(tab: BrowserTab, time: Duration) {
  hold_squeeze(tab, time)
  tab.pointer_up()
}

pub fn saved_recipe(tab: BrowserTab) -> Recipe {
  json.decode<Recipe>(tab.stored(:local, "flower") else "")
}

// The page is left on the Float step.
pub fn save_picture(tab: BrowserTab) -> Text {
  tab.click("Float")
  tab.click("Save a picture")
  (tab.downloads().last() else panic("nothing was saved")).text()
}

// Presses at (20, 0) and circles the middle three times a second. The brush stays down.
pub fn rub_the_middle(tab: BrowserTab, seconds: Int) {
  tab.set_frame_rate(30)
  press(tab, 20, 0)
  for move in 1..=25 * seconds {
    wait(40ms)
    at = Point.polar(90.0 + 43.2 * F64(move), 20.0)
    move_to(tab, at.x, at.y)
  }

  tab.set_frame_rate(4)
}
