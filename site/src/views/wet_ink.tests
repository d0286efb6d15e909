import test_tabs { BrowserTab, css, wait }
import ../support/gestures { open_studio, open_to_ink, save_picture, short_dot }
import ../support/sample_papers { lily_bud }

with test_tabs

fn says(tab: BrowserTab, text: Str) -> Bool { tab.texts(css(".wet-ink p")) == [text] }

fn is_all_dry(tab: BrowserTab) -> Bool {
  says(tab, "No strokes are wet")
    and tab.is_disabled("Squeeze the bud")
    and tab.is_disabled("Dry the ink")
}

test "drying is one step of Undo, is saved, and leaves the picture as it was" {
  set_time_limit(120s)
  tab = open_to_ink(lily_bud)
  expect is_all_dry(tab)
  for x in [-100, 100] { short_dot(tab, x, 0) }
  picture = save_picture(tab)
  tab.click("Ink")
  expect says(tab, "2 strokes are wet")
  tab.click("Dry the ink")
  expect is_all_dry(tab)
  tab.click("Undo")
  expect says(tab, "2 strokes are wet")
  tab.click("Redo")
  tab.reload()
  expect is_all_dry(tab) and save_picture(tab) == picture
}

test "a stroke stays wet through floating, a reload and being brought back" {
  set_time_limit(120s)
  tab = open_to_ink(lily_bud)
  short_dot(tab, -100, 0)
  tab.click("Dry the ink")
  short_dot(tab, 100, 0)
  tab.click("Float it open")
  wait(2s)
  tab.reload()
  expect says(tab, "1 stroke is wet")
  for button in ["Float", "New flower", "Bring back my last flower", "Ink"] { tab.click(button) }
  expect says(tab, "1 stroke is wet")
  tab.click("Wash off the ink")
  expect is_all_dry(tab)
}

// This is how a flower was saved before ink could be wet.
const old_flower = `{"kind":"lily","folds":[],"strokes":[{"color":"jade","brush":"fine","dabs":[{"at":{"x":0,"y":0},"dwell":90}]}]}`

test "the examples are dry, and so is a flower that was saved before ink could be wet" {
  set_time_limit(120s)
  (tab, name) = (open_studio(), each("Fiddleheads", "Peacock", "Lace", ""))
  if name == "" {
    tab.store(:local, "flower", old_flower)
    tab.reload()
  } else {
    tab.click(name)
  }

  tab.click("Ink")
  expect is_all_dry(tab) and tab.is_enabled("Wash off the ink")
}
