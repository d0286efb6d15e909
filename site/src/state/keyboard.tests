import test_tabs { css, open_tab, wait }
import ../support/gestures { face_down }

with test_tabs

test "a flower can be folded, inked and undone with keys alone" {
  tab = open_tab("/")
  tab.focus(css("#surface"))
  for _ in 0..15 { tab.press("down") }
  tab.press("space")
  wait(1s)
  expect face_down(tab) == ["Petal 4"]

  tab.press_in("Fold", "right")
  tab.focus(css("#surface"))
  for _ in 0..5 { tab.press("up") }
  tab.key_down("space")
  wait(200ms)
  expect tab.is_visible("Through 2 of 2 layers")
  tab.key_up("space")
  expect tab.count(css("#ink-0 .copy")) == 1

  tab.press("ctrl+z")
  expect tab.count(css("#ink-0 .copy")) == 0
  tab.press("ctrl+shift+z")
  expect tab.count(css("#ink-0 .copy")) == 1
}

test "leaving the stage or undoing with Space held drops the stroke" {
  tab = open_tab("/")
  tab.click("Ink")
  tab.focus(css("#surface"))
  tab.key_down("space")
  expect tab.count(css(".draft")) == 1
  tab.press(each("tab", "ctrl+z"))
  tab.key_up("space")
  expect tab.count(css(".copy")) == 0
}
