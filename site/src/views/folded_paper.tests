import test_tabs { BrowserTab, css, wait }
import ../drawn { holds_its_paper }
import ../gestures { open_saved, open_studio, pull_middle_to }
import ../paper/samples { crumpled, folded_at_random }
import ../paper/species { Species }

with test_tabs

// Chromium can't take a screenshot until it has painted the page, so one shows that it isn't stuck.
test "the page keeps drawing while the flower's middle is pulled off the stage" {
  set_time_limit(120s)
  (width, x, y) = each((1280, 0, 700), (390, 0, 700), (1280, 500, 0))
  tab = open_studio()
  tab.resize(width, 800)
  pull_middle_to(tab, x, y)
  wait(1s)
  tab.screenshot("held")
  expect tab.count(css(".flap")) == 2 and not tab.overflows_horizontally(css("html"))
  tab.pointer_up()
  wait(2s)
  expect tab.count(css(".flap")) == 0 and tab.count(css(".folds .closed")) == 1
  expect not tab.overflows_horizontally(css("html"))
}

// Opens the flower on the pond and folds it again, and looks at every frame with a flap in it.
fn watch_swings(tab: BrowserTab, folds: Int, look: fn()) {
  for (button, ending) in [("Float", ".folds .open"), ("Fold it again", ".folds .closed")] {
    tab.click(button)
    for _ in 0..20 * folds {
      if tab.count(css(ending)) == folds { break }
      wait(250ms)
      if tab.count(css(".flap")) > 0 { look() }
    }

    expect tab.count(css(ending)) == folds
  }
}

test "every flap is wholly inside the drawings that swing it" {
  set_time_limit(120s)
  tab = open_saved(folded_at_random(each(Species.all), 3, each(0..4)))
  watch_swings(tab, 3, () => {
    expect holds_its_paper(tab, ".flap-shadow + .flap") and holds_its_paper(tab, ".flap + .flap")
  })
}

test "Chromium keeps painting while any flower's widest folds open and close" {
  set_time_limit(120s)
  kind = each(Species.all)

  // The first crease is 329 from the middle, and the second swings part of that flap again.
  turn = u16(kind.petals)
  sheet = crumpled(kind, [:bend(0, turn, 8), :bend(0, turn + 5, 0)])
  tab = open_saved(sheet)
  tab.resize(390, 800)
  watch_swings(tab, 2, () => tab.screenshot("swinging"))
}
