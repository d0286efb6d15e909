import test_tabs { BrowserTab, css, wait }
import ../drawn { attribute_of, layers_in }
import ../gestures { open_saved }
import ../inked { InkGroup, Pierced, expect_soaked, read_shape, scribbles, spots_around }
import ../paper/point { Point }
import ../paper/samples { folded_at_random, largest, lily_with }
import ../paper/species { Species }

with test_tabs

// The groups of ink in the element with this id. Reading is slow, so it leaves out those that are
// clipped away from all of these points.
fn groups_in(tab: BrowserTab, id: Str, points: [Point]) -> List<InkGroup> {
  var groups = List<InkGroup>()
  for position in 1..=tab.count(css("{id} > g")) {
    group = "{id} > g:nth-of-type({position})"
    clip_id = attribute_of(tab, group, "clip-path")[4..].cut(')').0
    clip = read_shape(attribute_of(tab, "{clip_id} > path", "d"))
    if not points.any(point => clip.contains(point)) { continue }
    paths = List.filled_by(tab.count(css("{group} > path")), index => {
      path = "{group} > path:nth-of-type({index + 1})"
      (attribute_of(tab, path, "fill"), read_shape(attribute_of(tab, path, "d")))
    })

    groups.push(InkGroup {
      clip,
      opacity: attribute_of(tab, group, "fill-opacity").to_float() else panic("not a number"),
      paths,
    })
  }

  groups
}

// Pushes pins through the closed bud as it's drawn, and checks the first `deepest` layers of each.
fn check_bud(tab: BrowserTab, sheet: Paper, strokes: [Stroke], deepest: Int) {
  layers = layers_in(tab, ".resting")
  spots = spots_around(strokes, sheet.layers, 1)
  ink = layers.map(layer => groups_in(tab, layer.ink, spots.map(spot => layer.origin_of(spot))))
  for spot in spots {
    var core = List<Pierced>()
    for index, layer in layers {
      origin = layer.origin_of(spot)
      if layer.outline.contains(origin) { core.push(Pierced(origin, ink[index])) }
    }

    expect core.size == sheet.layers.count(layer => layer.outline.contains(spot))
    expect_soaked(core[..min(core.size, deepest)], strokes, spot)
  }
}

// While it's being inked, a bud needn't draw what's out of sight.
fn check_stage(sheet: Paper) {
  strokes = scribbles(sheet.layers, 1)
  tab = open_saved(sheet, strokes)
  check_bud(tab, sheet, strokes, 1)
  tab.click("Float")
  wait(3s)
  tab.click("Fold it again")
  wait(3s)
  expect tab.count(css(".folds .closed")) == sheet.folds.size
  check_bud(tab, sheet, strokes, sheet.layers.size)
}

test "a flower that's folded again has each stroke on every layer that it soaked into" {
  set_time_limit(120s)
  check_stage(folded_at_random(each(Species.all), 3, 0))
}

test "so have the largest flowers" {
  set_time_limit(10m)
  check_stage(each(largest).paper())
}

test "no copy is left out while a flower opens, or closes after it's taken off the pond" {
  set_time_limit(120s)
  sheet = lily_with([0, 2, 4])
  tab = open_saved(sheet, scribbles(sheet.layers, 1))
  on_top = tab.count(css(".copy"))
  tab.set_frame_rate(20)
  tab.click("Float")
  all = tab.count(css(".copy"))
  expect all > on_top
  always(
    () => tab.count(css(".folds .closed")) == 3 or tab.count(css(".copy")) == all,
    () => {
      wait(6s)
      expect tab.is_visible("3 of 3 folds open")
      tab.click("Fold")
      wait(3s)
    },
  )
  expect tab.count(css(".folds .closed")) == 3
}
