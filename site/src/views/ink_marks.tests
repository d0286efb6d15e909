import test_tabs { BrowserTab, css, wait }
import ../paper/species { Species }
import ../support/gestures { open_saved }
import ../support/ink_model { Pierced, expect_soaked, spots_around }
import ../support/ink_reader { ink_inside }
import ../support/sample_papers { folded_at_random, largest, lily_with }
import ../support/sample_strokes { scribbles }
import ../support/stage_reader { layers_in }

with test_tabs

// Pushes pins through the closed bud as it's drawn, and checks the first `deepest` layers of each.
fn check_bud(tab: BrowserTab, sheet: Paper, strokes: [Stroke], deepest: Int) {
  layers = layers_in(tab, ".resting")
  spots = spots_around(strokes, sheet.layers, 1)
  ink = layers.map(layer => {
    origins = spots.map(spot => layer.origin_of(spot))
    ink_inside(tab, layer.ink, clip => origins.any(origin => clip.contains(origin)))
  })

  for spot in spots {
    var core = List<Pierced>()
    for index, layer in layers {
      origin = layer.origin_of(spot)
      if layer.outline.contains(origin) { core.push(Pierced(origin, ink[index])) }
    }

    expect core.size == sheet.layers.count(layer => layer.outline.contains(spot))
    expect_soaked(core[..min(core.size, deepest)], strokes, spot)
  }
}

// While it's being inked, a bud needn't draw what's out of sight.
fn check_stage(sheet: Paper) {
  strokes = scribbles(sheet.layers, 1)
  tab = open_saved(sheet, strokes)
  check_bud(tab, sheet, strokes, 1)
  tab.click("Float")
  wait(3s)
  tab.click("Fold it again")
  wait(3s)
  expect tab.count(css(".folds .closed")) == sheet.folds.size
  check_bud(tab, sheet, strokes, sheet.layers.size)
}

test "a flower that's folded again has each stroke on every layer that it soaked into" {
  set_time_limit(120s)
  check_stage(folded_at_random(each(Species.all), 3, 0))
}

test "so have the largest flowers" {
  set_time_limit(10m)
  check_stage(each(largest).paper())
}

test "no copy is left out while a flower opens, or closes after it's taken off the pond" {
  set_time_limit(120s)
  sheet = lily_with([0, 2, 4])
  tab = open_saved(sheet, scribbles(sheet.layers, 1))
  on_top = tab.count(css(".copy"))
  tab.set_frame_rate(20)
  tab.click("Float")
  all = tab.count(css(".copy"))
  expect all > on_top
  always(
    () => tab.count(css(".folds .closed")) == 3 or tab.count(css(".copy")) == all,
    () => {
      wait(6s)
      expect tab.is_visible("3 of 3 folds open")
      tab.click("Fold")
      wait(3s)
    },
  )
  expect tab.count(css(".folds .closed")) == 3
}
