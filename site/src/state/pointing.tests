import random
import test_tabs { BrowserTab, css, wait }
import ../paper/layer { unfolded }
import ../support/gestures { move_to, open_to_ink, saved_recipe }
import ../support/sample_papers { largest, lily_bud, spot_on }
import ../support/stage_reader { place_of }

with test_tabs

const pattern = ".pattern .marks"

// The pointer is rounded to a pixel, which in the smallest pattern is this many steps.
const pixel = 12_000.0

// The positions of the rows that are picked out, counted from zero.
fn picked(tab: BrowserTab) -> List<Int> {
  List
    .filled_by(tab.count(css(".probe li")), depth => depth)
    .filter(depth => tab.count(css(".probe li:nth-of-type({depth + 1})[aria-current=true]")) > 0)
}

fn expect_petal_one_found(tab: BrowserTab) {
  expect place_of(tab, ".found").distance_to(Point(0, -100_000)) <= pixel
  expect tab.count(css(".probe li")) == 7 and picked(tab) == [5]
  expect tab.texts(css(".probe li"))[5] == "Petal 1 face down"
  expect saved_recipe(tab).strokes.is_empty() and tab.count(css(".draft")) == 0
}

fn has_found_nothing(tab: BrowserTab) -> Bool {
  tab.count(css(".found")) == 0 and picked(tab).is_empty()
}

test "pointing at the pattern rings that paper's spot on the bud, and a click doesn't ink" {
  set_time_limit(120s)
  tab = open_to_ink(lily_bud)
  tab.point_at(css(pattern), 0.0, -630_000.0)
  expect_petal_one_found(tab)
  tab.pointer_down()
  wait(1s)
  tab.pointer_up()
  expect_petal_one_found(tab)
  if each(true, false) { tab.point_at(css(pattern), 900_000.0, 0.0) } else { tab.hover("Broad") }
  expect has_found_nothing(tab)
}

test "on a phone, a tap does the same until the bud is touched" {
  set_time_limit(120s)
  tab = open_to_ink(lily_bud)
  tab.resize(390, 800)
  wait(2s)
  tab.finger_down(css(pattern), 0.0, -630_000.0)
  tab.finger_up()
  wait(1s)
  expect_petal_one_found(tab)
  row = tab.bounding_box(css(".probe li:last-of-type"))
  expect tab.bounding_box(css("header")).y == 0.0
  expect row.y + row.height <= tab.bounding_box(css(".panel footer")).y
  move_to(tab, 0, 0)
  expect has_found_nothing(tab)
}

test "any paper of the largest flowers is found at its place and its depth" {
  set_time_limit(120s)
  sheet = each(largest).paper()
  var dice = random.new(1), tried = 0
  tab = open_to_ink(sheet)
  while tried < 8 {
    (layer, spot) = (dice.below(sheet.layers.size), spot_on(sheet.layers, edit dice))
    outline = sheet.layers[layer].outline
    if not outline.contains(spot) or outline.touches(spot, pixel) { continue }
    flat = unfolded(spot, sheet.layers[layer].hinges)
    tab.point_at(css(pattern), F64(flat.x), F64(flat.y))
    at = place_of(tab, ".found")
    expect at.distance_to(spot) <= pixel
    expect picked(tab) == [sheet.layers[..layer].count(above => above.outline.contains(at))]
    tried += 1
  }
}
