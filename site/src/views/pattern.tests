import test_tabs { BoundingBox, BrowserTab, css, open_blank_tab, wait }
import ../ink/color { Color }
import ../ink/stroke { Dab, Stroke }
import ../paper/layer { unfolded }
import ../paper/point { Point }
import ../paper/species { Species }
import ../support/gestures { hold_squeeze, open_studio, open_to_ink, short_dot, squeeze }
import ../support/ink_model { Pierced, expect_soaked_to_the_heart, spots_around }
import ../support/ink_reader { inked_among, pattern_ink, pond_ink }
import ../support/sample_papers { folded_at_random, largest, lily_bud, lily_middles, most_layers }
import ../support/sample_strokes { scribbles }
import ../support/stage_reader { is_uncovered, resting_outlines }

with test_tabs

fn expect_same_on_the_pond(tab: BrowserTab) {
  seen = pattern_ink(tab)
  tab.click("Float")
  expect not seen.is_empty() and seen == pond_ink(tab)
}

test "the pattern has the pond's ink, however the flower is folded" {
  set_time_limit(120s)
  sheet = folded_at_random(each(Species.all), 3, 0)
  expect_same_on_the_pond(open_to_ink(sheet, scribbles(sheet.layers, 1)))
}

test "so has that of the largest flowers" {
  set_time_limit(10m)
  sheet = each(largest).paper()
  expect_same_on_the_pond(open_to_ink(sheet, scribbles(sheet.layers, 1)))
}

test "it has the pond's ink with the Heart kept clean, which is the ink that's above the Heart" {
  set_time_limit(10m)
  sheet = each(Species.all.map(kind => folded_at_random(kind, 3, 0)) + [most_layers.paper()])
  strokes = scribbles(sheet.layers, 1)
  tab = open_to_ink(sheet, strokes)
  tab.click("Keep the Heart clean")
  seen = pattern_ink(tab)
  for spot in spots_around(strokes, sheet.layers, 1) {
    core = sheet.layers
      .filter(layer => layer.outline.contains(spot))
      .map(layer => Pierced(unfolded(spot, layer.hinges), seen))
    expect_soaked_to_the_heart(core, strokes, spot, sheet.layers)
  }

  tab.click("Float")
  expect pond_ink(tab) == seen
}

test "strokes keep their order when there are too many to draw at once" {
  set_time_limit(120s)
  strokes = List.filled_by(5, line => Stroke {
    color: Color.all[line],
    brush: :broad,
    dabs: List.filled_by(60 * line + 1, dab => Dab { at: Point(1000 * dab, 0), dwell: 30 }),
  })

  tab = open_to_ink(lily_bud, strokes)
  expect tab.count(css(".pattern .ink")) == 3
  expect_same_on_the_pond(tab)
}

test "the pattern follows squeezes, Undo, Redo and washing" {
  set_time_limit(120s)
  tab = open_to_ink(lily_bud)
  short_dot(tab, 0, 0)
  expect inked_among(pattern_ink(tab), lily_middles) == lily_middles[..3]
  for (time, layers) in [(160ms, 5), (250ms, 7)] {
    squeeze(tab, time)
    expect inked_among(pattern_ink(tab), lily_middles) == lily_middles[..layers]
  }

  for (button, layers) in [("Undo", 5), ("Undo", 3), ("Redo", 5), ("Wash off the ink", 0)] {
    tab.click(button)
    expect inked_among(pattern_ink(tab), lily_middles) == lily_middles[..layers]
  }

  expect pattern_ink(tab).is_empty()
}

test "a squeeze takes wet ink through every layer, and leaves dry ink exactly as it was" {
  set_time_limit(120s)
  tab = open_to_ink(lily_bud)
  tab.click("Crimson")
  short_dot(tab, -100, 0)
  tab.click("Dry the ink")
  dry = pattern_ink(tab)
  tab.click("Indigo")
  short_dot(tab, 100, 0)
  tab.click("Float it open")
  tab.reload()
  squeeze(tab, 1s)

  left = [(-582, -278), (-582, 278), (-100, 730), (682, 452), (682, -452), (-100, -730), (-100, 0)]
  right = [(-682, -452), (-682, 452), (100, 730), (582, 278), (582, -278), (100, -730), (100, 0)]
  seen = pattern_ink(tab)
  expect inked_among(seen, right) == right and inked_among(seen, left, color: :crimson) == left[..3]
  for ink in seen {
    crimson =
      ink.paths.filter(path => path.fill == Color.crimson.paint or path.fill == Color.crimson.bleed)
    expect crimson == (dry.first_where(it => it.zone == ink.zone)?.paths else [])
  }
}

test "a squeeze changes only the dot that's been added to an example" {
  set_time_limit(120s)
  tab = open_studio()
  tab.click("Peacock")
  peacock = pond_ink(tab)
  tab.click("Ink")
  wait(3s)
  expect pattern_ink(tab) == peacock
  tab.click("Soot")
  short_dot(tab, 60, 230)
  dotted = pattern_ink(tab)
  squeeze(tab, 2s)
  var squeezed = pattern_ink(tab)
  expect squeezed != dotted
  for edit ink in squeezed {
    ink.paths.retain(path => path.fill != Color.soot.paint and path.fill != Color.soot.bleed)
  }

  squeezed.retain(ink => not ink.paths.is_empty())
  expect squeezed == peacock
}

test "Undo takes the pattern from one flower to another, and never mixes them" {
  set_time_limit(120s)
  line = Stroke { color: :soot, brush: :fine, dabs: List.filled(200, Dab { at: Point(0, 0) }) }
  (tab, soot) = (open_to_ink(lily_bud, [line, line]), css(".pattern [fill='{Color.soot.paint}']"))
  for button in ["Fold", "Lotus", "Fiddleheads"] { tab.click(button) }
  fiddleheads = pond_ink(tab)
  for button in ["Fold", "Bring back my last flower", "Ink"] { tab.click(button) }
  wait(3s)
  expect tab.count(soot) > 0
  tab.click("Undo")
  expect tab.count(soot) == 0
  wait(1s)
  expect pattern_ink(tab) == fiddleheads
}

// A Star's bud in a window of this size, while a dot on it is being squeezed.
fn open_squeezed(width: Int, height: Int, has_touch: Bool) -> BrowserTab {
  tab = open_blank_tab()
  if has_touch { tab.add_touch_screen() }
  tab.set_frame_rate(4)
  tab.resize(width, height)
  tab.visit("/")
  for button in ["Star", "Fold every petal", "Ink the bud"] { tab.click(button) }
  wait(4s)
  short_dot(tab, 0, 0)
  hold_squeeze(tab, 2s)
  tab
}

// Whether these are all in the window, and clear of each other.
fn show_together(tab: BrowserTab, selector: Str, width: F64, height: F64 = 800.0) -> Bool {
  boxes: List<BoundingBox> = tab.bounding_boxes(css(selector))
  boxes.all(
    box => box.x >= 0.0
      and box.y >= 0.0
      and box.x + box.width <= width
      and box.y + box.height <= height
      and boxes.count(other => other.overlaps(box)) == 1
  )
}

// The footer sticks to the window, so it shows even if the panel is too long.
fn can_scroll(tab: BrowserTab) -> Bool {
  before = tab.bounding_box(css(".lead"))
  tab.scroll_by(css(".panel"), 0, 100)
  wait(1s)
  tab.bounding_box(css(".lead")) != before
}

const whole_step = "h1, .lead, button, .clean-heart, .dry p, .probe, .pattern, .readout"

test "at 1280 by 800 the whole step fits, with a large pattern" {
  set_time_limit(120s)
  tab = open_squeezed(1280, 800, each(false, true))
  expect tab.bounding_box(css(".pattern .paper")).width >= 280.0
  expect show_together(tab, whole_step, 1280.0)
  expect not tab.bounding_box(css(".soaking")).overlaps(tab.bounding_box(css(".panel footer")))
  expect is_uncovered(tab, resting_outlines(tab))
  expect not can_scroll(tab)
}

test "at 1366 by 650 it fits too, with a smaller one" {
  set_time_limit(120s)
  tab = open_squeezed(1366, 650, each(false, true))
  expect tab.bounding_box(css(".pattern .paper")).width >= 180.0
  expect show_together(tab, whole_step, 1366.0, height: 650.0)
  expect show_together(tab, "#stage, header, .lead, .soaking, .panel footer", 1366.0, height: 650.0)
  expect is_uncovered(tab, resting_outlines(tab))
  for height in [650, 700, 750, 799, 800, 550] {
    tab.resize(1366, height)
    expect can_scroll(tab) == (height < 650)
  }
}

test "at 390 by 800 the bud, the pattern and the squeeze button show together" {
  set_time_limit(120s)
  tab = open_squeezed(390, 800, each(false, true))
  expect tab.bounding_box(css(".pattern .paper")).width >= 150.0
  expect show_together(tab, "h1, #stage, .pattern, .squeeze, .panel footer", 390.0)
  expect show_together(tab, ".history, .readout", 390.0)
  expect is_uncovered(tab, resting_outlines(tab))
}
