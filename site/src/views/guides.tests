import test_tabs { BrowserTab, css, wait }
import ../gestures { move_to, open_studio, press }

with test_tabs

// Counts a lily's arrows on each petal.
fn arrows(tab: BrowserTab) -> List<Int> {
  List.filled_by(6, petal => tab.count(css(".suggestion path[transform*='rotate({petal * 60})']")))
}

test "petals whose bases are folded away have no hints" {
  set_time_limit(120s)
  tab = open_studio()
  tab.resize(each(1280, 390), 800)
  expect arrows(tab) == [1, 1, 1, 1, 1, 1]
  press(tab, 0, 0)
  move_to(tab, 0, 700)
  tab.pointer_up()
  wait(1s)
  expect arrows(tab) == [0, 0, 0, 1, 0, 0] and tab.count(css(".suggestion line")) == 1
}
