import test_tabs { css, wait }
import ../gestures { open_studio, pull_middle_to }

with test_tabs

// Chromium can't take a screenshot until it has painted the page, so one shows that it isn't stuck.
test "the page keeps drawing while the flower's middle is pulled off the stage" {
  set_time_limit(120s)
  (width, x, y) = each((1280, 0, 700), (390, 0, 700), (1280, 500, 0))
  tab = open_studio()
  tab.resize(width, 800)
  pull_middle_to(tab, x, y)
  wait(1s)
  tab.screenshot("held")
  expect tab.count(css(".flap")) == 2 and not tab.overflows_horizontally(css("html"))
  tab.pointer_up()
  wait(2s)
  expect tab.count(css(".flap")) == 0 and tab.count(css(".folds .closed")) == 1
  expect not tab.overflows_horizontally(css("html"))
}
