import test_tabs { BrowserTab, css, wait }
import ../ink/stroke { Dab, Stroke }
import ../paper/layer { unfolded }
import ../paper/point { Point, middle }
import ../paper/species { Species }
import ../support/gestures {
  hold_squeeze, move_to, open_star_bud, open_to_ink, press, saved_recipe, short_dot,
}
import ../support/ink_reader { darkness_at, inked_among, pattern_ink, pond_ink }
import ../support/sample_papers {
  crumpled, folded_at_random, is_on_an_edge, lily_bud, lily_middles, star_bud,
}
import ../support/sample_strokes { scribbles }
import ../support/stage_reader { attribute_of }
import ../support/svg_shapes { read_shape }

with test_tabs

test "a dot that's still held shows on all thirteen layers of a Star, fading with their depth" {
  set_time_limit(120s)
  tab = open_star_bud()
  press(tab, 0, 0)
  wait(3s)
  ink = pattern_ink(tab)
  tab.pointer_up()

  // This bud's petals weren't folded in order.
  for depth, layer in star_bud.paper().layers {
    at = if layer.part is :petal(petal) {
      Point.polar(30.0 * F64(petal), 730_000.0)
    } else {
      middle
    }

    expect darkness_at(ink, at).is_near(4.5 / F64(5 + depth), 0.0002)
  }

  tab.click("Undo")
  expect pattern_ink(tab).is_empty()
}

test "the pattern follows a stroke, and loses one that's dropped" {
  set_time_limit(120s)
  tab = open_to_ink(lily_bud)
  tab.set_frame_rate(30)
  press(tab, 0, 0)

  // It takes 420 ms to reach the heart, and may trail by 500.
  wait(420ms + 500ms)
  expect inked_among(pattern_ink(tab), lily_middles + [(0, 100)]) == lily_middles
  move_to(tab, 0, 100)
  wait(420ms + 500ms)
  expect inked_among(pattern_ink(tab), [(0, 100)]) == [(0, 100)]
  tab.press("escape")
  expect pattern_ink(tab).is_empty()
  tab.pointer_up()

  press(tab, 200, 0)
  expect inked_among(pattern_ink(tab), lily_middles) == []
}

// Ink spreads for only three seconds, so after a long rest, letting go makes no difference to it.
test "the pattern that's seen before letting go is the one on the pond" {
  set_time_limit(120s)
  sheet = folded_at_random(each(Species.all), 3, 0)
  tab = open_to_ink(sheet, scribbles(sheet.layers, 1), wet_count: 2)
  spot = sheet.layers[0].outline.center()
  press(tab, spot.x / 1000, spot.y / 1000)
  if each(true, false) {
    move_to(tab, spot.x / 1000 + 150, spot.y / 1000)
    tab.pointer_up()
    hold_squeeze(tab, 0s)
  }

  wait(10s)
  seen = pattern_ink(tab)
  tab.pointer_up()
  tab.click("Float")
  expect saved_recipe(tab).strokes.size == 4 and seen == pond_ink(tab)
}

test "the pattern and the bud follow a squeeze, and go back when it's dropped" {
  set_time_limit(120s)
  tab = open_to_ink(lily_bud)
  short_dot(tab, 0, 0)
  (pattern, on_top) = (pattern_ink(tab), attribute_of(tab, "#ink-0 .copy", "d"))
  tab.set_frame_rate(50)
  hold_squeeze(tab, 160ms)
  expect inked_among(pattern_ink(tab), lily_middles) == lily_middles[..5]
  wait(840ms)
  expect inked_among(pattern_ink(tab), lily_middles) == lily_middles

  // The paint's radius has grown from 11 to 23.
  beside = Point(-632_000, -345_000)
  expect read_shape(attribute_of(tab, "#ink-0 .copy", "d")).contains(beside)
  expect not read_shape(on_top).contains(beside)
  tab.press("escape")
  expect pattern_ink(tab) == pattern and attribute_of(tab, "#ink-0 .copy", "d") == on_top
}

test "with a tenth of the ink wet the pattern follows a squeeze, and with more it catches up after" {
  set_time_limit(120s)
  (extra, hearts) = (each(0, 1), [(-100, 0), (100, 0)])
  tab = open_to_ink(lily_bud, [dots(100, 400), dots(-100, 400 + extra)], wet_count: 2)
  tab.set_frame_rate(20)
  hold_squeeze(tab, 920ms)
  expect inked_among(pattern_ink(tab), hearts).size == (if extra == 0 { 2 } else { 0 })
  tab.pointer_up()
  wait(100ms)
  expect inked_among(pattern_ink(tab), hearts) == hearts
}

fn dots(x: Int, count: Int) -> Stroke {
  Stroke { color: :indigo, brush: :fine, dabs: List.filled(count, Dab { at: Point(1000 * x, 0) }) }
}

test "a squeeze takes a quick ring through every layer of a Star" {
  set_time_limit(5m)
  tab = open_to_ink(crumpled(:star, List.filled_by(12, petal => :tuck(u8(petal)))))
  tab.click("Fine")
  tab.set_frame_rate(30)
  press(tab, 100, 0)
  for move in 1..=41 {
    wait(25ms)
    at = Point.polar(90.0 + 9.0 * F64(move), 100.0)
    move_to(tab, at.x, at.y)
  }

  tab.pointer_up()
  tab.set_frame_rate(4)
  expect inked_among(pattern_ink(tab), [(100, -730)]) == []
  tab.focus("Squeeze the bud")
  tab.key_down("space")
  wait(1600ms)
  tab.key_up("space")
  expect tab.is_visible("Squeezed through 13 of 13 layers")

  (seen, recipe) = (pattern_ink(tab), saved_recipe(tab))
  layers = (recipe.follow() else panic("it was made")).paper.layers
  for degrees in 0..360 by 5 {
    spot = Point.polar(F64(degrees), 100_000.0)
    if is_on_an_edge(layers, spot) { continue }
    for layer in layers.filter(it => it.outline.contains(spot)) {
      expect darkness_at(seen, unfolded(spot, layer.hinges)) > 0.0
    }
  }

  expect inked_among(seen, [(100, -730), (0, 0), (80, 0)]) == [(100, -730)]
  tab.click("Float")
  expect seen == pond_ink(tab)
}
