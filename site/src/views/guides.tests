import test_tabs { BrowserTab, css, wait }
import ../paper/aim { fold_for_drag }
import ../paper/flap { Fold }
import ../paper/point { Point }
import ../paper/species { Species }
import ../support/gestures { move_to, open_saved, open_studio, press }
import ../support/sample_papers { folded_at_random }
import ../support/stage_reader { attribute_of }

with test_tabs

// Counts a lily's arrows on each petal.
fn arrows(tab: BrowserTab) -> List<Int> {
  List.filled_by(6, petal => tab.count(css(".suggestion path[transform*='rotate({petal * 60})']")))
}

test "petals whose bases are folded away have no hints" {
  set_time_limit(120s)
  tab = open_studio()
  tab.resize(each(1280, 390), 800)
  expect arrows(tab) == [1, 1, 1, 1, 1, 1]
  press(tab, 0, 0)
  move_to(tab, 0, 700)
  tab.pointer_up()
  wait(1s)
  expect arrows(tab) == [0, 0, 0, 1, 0, 0] and tab.count(css(".suggestion line")) == 1
}

// The two ends of each dashed crease.
fn dashed_creases(tab: BrowserTab) -> List<(Point, Point)> {
  List.filled_by(tab.count(css(".suggestion line")), index => {
    line = ".suggestion:nth-of-type({index + 1}) line"
    ends = ["x1", "y1", "x2", "y2"].filter_map(name => attribute_of(tab, line, name).to_int())
    (Point(ends[0], ends[1]), Point(ends[2], ends[3]))
  })
}

test "every dashed crease is on paper, and there's an arrow only where there's a crease" {
  sheet = folded_at_random(each(Species.all), each(1, 3), each(0..5))
  tab = open_saved(sheet)
  creases = dashed_creases(tab)
  expect tab.count(css(".suggestion path")) == creases.size
  for (from, to) in creases {
    for tenth in 0..=10 {
      expect sheet.meets_circle(from.toward(to, F64(tenth) / 10.0), 150)
    }
  }
}

test "a base that's partly folded away is dashed as far as the fold" {
  flat = Paper(:lily)
  fold = fold_for_drag(flat, Point(0, 0), Point(500_000, 0)) else panic("it starts on the paper")
  expect fold.crease == Crease.through(Point(250_000, 0), -90.0)
  tab = open_saved(flat.folded(fold))
  ends = dashed_creases(tab).flat_map(((from, to)) => [from, to])
  expect ends.map(end => (end.x / 1000, end.y / 1000))
    == [(250, -296), (421, 0), (421, 0), (250, 296)]
  expect arrows(tab) == [0, 1, 1, 0, 0, 0]
}

test "a stub of base that's under 30 long gets no hint" {
  (stub, hints) = each((29_000, 0), (31_000, 1))
  corner = Species.lily.base(0).1
  crease = Crease.through(Point(corner.x - stub, 0), -90.0)
  tab = open_saved(Paper(:lily).folded(Fold { crease, held: [0] }))
  expect arrows(tab)[0] == hints
  expect dashed_creases(tab).count(((from, to)) => from.distance_to(to) < 40_000.0) == 2 * hints
}
