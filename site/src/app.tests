import test_tabs { BoundingBox, BrowserTab, css, open_tab, wait }
import ./paper/paper { Paper }
import ./paper/point { Point }
import ./paper/polygon { Bounds }
import ./paper/species { Species }
import ./support/gestures { blot, move_to, open_saved, open_studio, press, short_dot, squeeze, tap }
import ./support/ink_reader { darkness_at, inked_among, pattern_ink, picture_ink, pond_ink }
import ./support/sample_papers { folded_at_random, lily_middles, star_bud, with_tip_at }
import ./support/stage_reader {
  first_screen, ground_under, holds_its_paper, is_uncovered, layers_in, resting_outlines, view_of,
}

with test_tabs

test "README.md's flower can be made just as it says" {
  set_time_limit(120s)
  tab = open_studio()
  tap(tab, 0, -800)
  expect tab.texts(css(".folds li")) == ["Petal 1"]
  tab.click("Fold every petal")
  expect tab.texts(css(".folds li")) == List.filled_by(6, petal => "Petal {petal + 1}")

  tab.click("Ink the bud")
  wait(4s)
  move_to(tab, 0, 0)
  layers = tab.texts(css(".probe li"))
  expect tab.is_visible("7 layers here")
  expect layers.first() == "Petal 6 face down" and layers.last() == "Heart face up"
  blot(tab, 0, 0, 100ms)
  expect tab.is_visible("1 stroke is wet")
  expect inked_among(pattern_ink(tab), lily_middles) == lily_middles[..3]
  squeeze(tab, 1s)
  expect tab.is_visible("Squeezed through 7 of 7 layers")

  tab.click("Float it open")
  wait(12s)
  expect tab.is_visible("6 of 6 folds open")
  tab.click("Save a picture")
  [picture] = tab.downloads() else panic("not one picture")
  expect picture.name == "lily.svg"
  for ink in [pond_ink(tab), picture_ink(picture.text())] {
    expect lily_middles.map(((x, y)) => darkness_at(ink, Point(1000 * x, 1000 * y)))
      == [0.9, 0.75, 0.6428, 0.5625, 0.5, 0.45, 0.4091]
  }
}

test "every petal can be folded at once, and undone one at a time" {
  tab = open_tab("/")
  expect tab.count(css(".resting .layer")) == 7 and tab.count(css(".face-down")) == 0
  tab.click("Fold every petal")
  wait(5s)
  expect tab.count(css(".face-down")) == 6 and tab.is_disabled("Fold every petal")
  tab.click("Undo")
  expect tab.count(css(".face-down")) == 5
}

test "choosing the same flower again keeps its folds" {
  tab = open_tab("/")
  tab.click("Lotus")
  tab.click("Fold every petal")
  tab.click("Lotus")
  wait(5s)
  expect tab.count(css(".face-down")) == 8
}

test "a picture of the flower can be saved" {
  tab = open_tab("/")
  tab.click("Star")
  tab.click("Float")
  tab.click("Save a picture")
  expect tab.downloads().map(file => file.name) == ["star.svg"]
  expect tab.downloads()[0].text().starts_with("<svg xmlns=")
}

test "an example opens on the pond, and Undo puts it away" {
  set_time_limit(120s)
  (name, folds) = each(("Fiddleheads", 6), ("Peacock", 8), ("Lace", 12))
  tab = open_tab("/")
  tab.set_frame_rate(2)
  tab.click(name)
  wait(25s)
  expect tab.is_visible("{folds} of {folds} folds open") and tab.count(css(".copy")) > folds
  tab.click("Undo")
  expect tab.count(css(".copy")) == 0
}

test "a new flower can be undone" {
  tab = open_tab("/")
  tab.click("Fiddleheads")
  tab.click("New flower")
  expect tab.is_visible("Here's a fresh sheet. Undo brings the last flower back.")
  expect tab.count(css(".copy")) == 0
  tab.click("Undo")
  expect tab.count(css(".copy")) > 0
}

fn advises(tab: BrowserTab, start: Str) -> Bool { tab.texts(css(".lead"))[0].starts_with(start) }

test "the advice follows a flower from flat to open, shut and open again" {
  set_time_limit(120s)
  tab = open_studio()
  tab.click("Ink")
  expect advises(tab, "This flower is still flat")
  for button in ["Fold", "Fold every petal", "Float"] { tab.click(button) }
  expect advises(tab, "This flower is blank")
  tab.click("Ink")
  wait(3s)
  short_dot(tab, 0, 0)
  tab.click("Float it open")
  expect advises(tab, "The last fold opens first")
  wait(12s)
  expect advises(tab, "Point at any spot")
  tab.click("Fold it again")
  expect advises(tab, "Folded again")
  wait(6s)
  expect tab.is_visible("0 of 6 folds open")
  tab.click("Let it open")
  wait(12s)
  expect tab.is_visible("6 of 6 folds open")
}

test "every step fits a phone" {
  set_time_limit(120s)
  tab = open_tab("/")
  tab.resize(360, 740)
  for step in ["Fold every petal", "Ink", "Float"] {
    expect not tab.overflows_horizontally(css("html"))
    tab.click(step)
    expect not tab.overflows_horizontally(css(".panel"))
  }
}

test "the top of a bud takes ink on a phone that's held sideways" {
  set_time_limit(120s)
  tab = open_saved(star_bud.paper())
  tab.resize(740, 360)
  tab.click("Ink")
  wait(2s)
  press(tab, -80, -350)
  tab.pointer_up()
  expect tab.count(css(".copy")) > 0
}

const widths = [320, 390, 568, 736, 740, 844, 1024, 1280]
const heights = [320, 390, 600, 800]

// The browser's own box around a slanting layer is too large, so this goes by the layer's corners.
fn expect_paper_clear_in_every_window(tab: BrowserTab) {
  frame = view_of(tab, ".resting")
  layers = layers_in(tab, ".resting").map(layer => Bounds.around(layer.corners()))
  for width in widths {
    for height in heights {
      tab.resize(width, height)
      stage = tab.bounding_box(css(".resting"))
      scale = stage.width / F64(frame.right - frame.left)
      paper = layers.map(box => BoundingBox {
        x: stage.x + scale * F64(box.left - frame.left),
        y: stage.y + scale * F64(box.top - frame.top),
        width: scale * F64(box.right - box.left),
        height: scale * F64(box.bottom - box.top),
      })

      for cover in tab.bounding_boxes(css(".history button, .readout")) {
        expect not paper.any(layer => layer.overlaps(cover))
      }
    }
  }
}

test "in a window of any shape, nothing lies over a flat flower or over paper that's being inked" {
  set_time_limit(120s)
  kind = each(Species.all)
  (sheet, step) = each((Paper(kind), "Fold"), (folded_at_random(kind, 3, 0), "Ink"))
  tab = open_saved(sheet)
  tab.click(step)
  wait(2s)
  expect_paper_clear_in_every_window(tab)
}

test "wherever a tip is folded to, the view backs away just if a button would lie over it" {
  set_time_limit(5m)
  (kind, x, y) = each(
    (Species.lotus, -1037, -1037),
    (Species.blossom, -700, -1110),
    (Species.star, -1110, -1000),
    (Species.lily, -100, -1115),
    (Species.lotus, 1037, -1037),
    (Species.star, -1150, -1150),
  )
  (tab, step) = (open_saved(with_tip_at(kind, Point(x * 1000, y * 1000))), each(Step.all))
  tab.click(step.label)
  if step == :float { tab.type("Folds to open", "0") }
  tab.set_frame_rate(2)
  wait(4s)
  paper = resting_outlines(tab)
  fits = paper.all(outline => first_screen.holds(outline.bounds()))
  expect fits == (x > -1120)
  for width in widths {
    for height in heights {
      tab.resize(width, height)
      wait(2s)
      expect is_uncovered(tab, paper)
      (buttons, stage) = (tab.bounding_box(css(".history")), tab.bounding_box(css("#stage")))
      hidden = ground_under(buttons, stage, first_screen)
      if fits and step != :ink {
        expect (view_of(tab, "#surface") != first_screen) == paper.any(it => it.overlaps(hidden))
      }
    }
  }

  expect holds_its_paper(tab, ".resting")
}

test "in a window of any shape, a notice and its button don't lie over the paper" {
  set_time_limit(120s)
  tab = open_tab("/")
  tab.set_frame_rate(4)
  for button in ["Fiddleheads", "Fold", "Star"] { tab.click(button) }
  wait(2s)
  paper = resting_outlines(tab)
  for width in widths {
    for height in heights {
      tab.resize(width, height)
      expect tab.count(css(".toasts [data-kind]")) == 1 and is_uncovered(tab, paper)
    }
  }
}

test "the page survives being clicked at random" {
  set_time_limit(120s)
  tab = open_tab("/")
  tab.set_frame_rate(2)
  tab.run_random_steps(60)
}
