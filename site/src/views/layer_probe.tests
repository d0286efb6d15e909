import random
import test_tabs { BrowserTab, css, wait }
import ../paper/crease { Crease }
import ../paper/flap { Fold }
import ../paper/point { middle }
import ../support/gestures { move_to, open_saved, open_two_fold_bud, press }
import ../support/sample_papers { largest, spot_on, star_bud }
import ../support/stage_reader { attribute_of, pointer_place, thousands }

with test_tabs

test "the probe lists the layers under the pointer, and maps where they came from" {
  tab = open_two_fold_bud()
  move_to(tab, 30, 100)
  expect tab.is_visible("3 layers here")
  expect tab.texts(css(".probe li")) == ["Petal 4 face down", "Petal 1 face down", "Heart face up"]
  heights =
    [1, 2, 3].filter_map(dot => tab.attribute(css(".pattern circle:nth-of-type({dot})"), "cy"))
  expect heights.map(it => thousands(it)) == [630.0, -830.0, 100.0]
  move_to(tab, 0, 600)
  expect tab.is_visible("No paper here") and tab.count(css(".probe li")) == 0
}

// Whether each row shows its layer as face up. A row that's too thin for words has to use a color.
fn facings_shown(tab: BrowserTab) -> List<Bool> {
  rows = tab.bounding_boxes(css(".probe li"))
  List.filled_by(rows.size, depth => {
    row = ".probe li:nth-of-type({depth + 1})"
    if rows[depth].height > 12.8 { return tab.has_text(css(row), "face up") }
    expect tab.count(css("{row} b")) == 1 and tab.bounding_box(css("{row} b")).width > 100.0
    attribute_of(tab, "{row} b", "style").contains("rgb(255, 250, 240)")
  })
}

test "the probe shows which way each layer faces in a bud that's folded in half" {
  set_time_limit(120s)
  halve = Fold { crease: Crease.through(middle, 0.0), held: [12] }
  tab = open_saved(star_bud.paper().folded(halve))
  tab.click("Ink")
  wait(2s)
  move_to(tab, 10, 20)
  expect facings_shown(tab) == [false] + List.filled(12, true) + List.filled(12, false) + [true]
}

test "it shows that at any thickness, all over the largest flowers" {
  set_time_limit(120s)
  sheet = each(largest).paper()
  tab = open_saved(sheet)
  tab.click("Ink")
  wait(3s)
  var dice = random.new(1)
  for _ in 0..8 {
    aim = spot_on(sheet.layers, edit dice)
    move_to(tab, aim.x / 1000, aim.y / 1000)
    spot = pointer_place(tab)
    under = sheet.layers.filter(layer => layer.outline.contains(spot))
    if under.is_empty() { continue }
    expect facings_shown(tab) == under.map(layer => layer.hinges.size % 2 == 0)
  }
}

test "the probe shows the ink sinking from the top" {
  tab = open_two_fold_bud()
  tab.set_frame_rate(50)
  press(tab, 30, 100)
  expect tab.is_visible("Through 1 of 3 layers")
  wait(45ms)
  expect tab.texts(css("li.soaked")) == ["Petal 4 face down", "Petal 1 face down"]
  wait(60ms)
  expect tab.is_visible("Through 3 of 3 layers")
}

test "the probe shows what an earlier pass of this stroke soaked, and not another stroke's" {
  tab = open_two_fold_bud()
  press(tab, -100, 100)
  wait(1s)
  move_to(tab, 100, 100)
  expect tab.is_visible("Through 1 of 3 layers")
  move_to(tab, -100, 100)
  expect tab.is_visible("Through 3 of 3 layers") and tab.count(css("li.soaked")) == 3
  tab.pointer_up()
  tab.pointer_down()
  expect tab.is_visible("Through 1 of 3 layers") and tab.count(css("li.soaked")) == 1
}
