import test_tabs { css, wait }
import ../paper/point { Point }
import ../support/gestures { blot, move_to, open_to_ink, open_two_fold_bud }
import ../support/sample_papers { lily_bud, lily_middles }
import ../support/stage_reader { place_of, thousands }

with test_tabs

test "pointing at the open flower rings the places that lay together" {
  tab = open_two_fold_bud()
  tab.click("Float it open")
  wait(4s)
  expect tab.count(css(".twin")) == 0
  move_to(tab, 30, -830)
  rings = [1, 2, 3].filter_map(ring => tab.attribute(css(".twin:nth-of-type({ring})"), "transform"))
  expect rings.map(it => thousands(it.cut(')').0.cut(' ').1 else "")) == [630.0, -830.0, 100.0]
  tab.hover("New flower")
  expect tab.count(css(".twin")) == 0
}

test "the rings are numbered from the top down, and a clean Heart has one too" {
  set_time_limit(120s)
  tab = open_to_ink(lily_bud)
  tab.click("Keep the Heart clean")
  blot(tab, 0, 0, 1s)
  tab.click("Float it open")
  wait(12s)
  move_to(tab, 0, 730)
  expect tab.texts(css(".twin text")) == ["1", "2", "3", "4", "5", "6", "7"]

  // The pointer is rounded to a pixel, which is about 3000 steps.
  for depth, (x, y) in lily_middles {
    ring = place_of(tab, ".twin:nth-of-type({depth + 1})")
    expect ring.distance_to(Point(1000 * x, 1000 * y)) < 3000.0
  }
}
