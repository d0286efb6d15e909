import test_tabs { BoundingBox, BrowserTab, css, wait }
import ../drawn { is_uncovered, resting_outlines }
import ../gestures { blot, open_studio, press }

with test_tabs

const inked = "The ink has set these folds. Wash it off to fold again."
const fresh = "Here's a fresh sheet. Undo brings the last flower back."
const unsaved = "Your changes couldn't be saved on this device."

// Stet puts notices of its own in #notices.
const any_notice = ".toast, #notices [role=alert]"

// Whether the page shows just this notice, or none.
fn shows_only(tab: BrowserTab, text: Str?) -> Bool {
  shown = tab.texts(css(any_notice))
  if text is some(words) { shown is [only] and only.starts_with(words) } else { shown.is_empty() }
}

// A flat Lily with a dot of ink, on a phone's Fold step.
fn open_dotted_lily() -> BrowserTab {
  tab = open_studio()
  tab.resize(390, 800)
  tab.click("Ink")
  wait(2s)
  blot(tab, 0, 0, 0ms)
  tab.click("Fold")
  wait(2s)
  tab
}

fn tap_petal_four(tab: BrowserTab) {
  press(tab, 0, 800)
  tab.pointer_up()
}

fn leaves_the_controls_clear(tab: BrowserTab) -> Bool {
  middles = tab.bounding_boxes(css("[role=tab], .history button")).map(box => BoundingBox {
    x: box.x + box.width / 2.0,
    y: box.y + box.height / 2.0,
    width: 1.0,
    height: 1.0,
  })

  tab.bounding_boxes(css(any_notice)).all(box => not middles.any(middle => middle.overlaps(box)))
}

test "three taps give one notice, which covers nothing and goes five seconds after the last" {
  set_time_limit(120s)
  tab = open_dotted_lily()
  for pause in [2s, 2s, 4990ms] {
    tap_petal_four(tab)
    always(() => tab.count(css(any_notice)) == 1, () => wait(pause))
    expect shows_only(tab, inked)
    expect is_uncovered(tab, resting_outlines(tab)) and leaves_the_controls_clear(tab)
  }

  wait(20ms)
  expect shows_only(tab, none)
}

test "a notice goes at a move to another step, unless it came with that move" {
  set_time_limit(120s)
  tab = open_dotted_lily()
  tap_petal_four(tab)
  tab.click("Fold")
  expect shows_only(tab, inked)
  tab.click("Float")
  expect shows_only(tab, none)
  tab.click("New flower")
  wait(4990ms)
  expect shows_only(tab, fresh) and tab.is_visible("Fold every petal")
}

test "the notice that a flower wasn't saved is the only one too" {
  set_time_limit(120s)
  tab = open_dotted_lily()
  tab.click("Float")
  tab.set_storage_full(true)
  tab.click("New flower")
  expect shows_only(tab, unsaved)
  wait(20s)
  expect shows_only(tab, unsaved)
  tab.set_storage_full(false)
  tab.click("Star")
  expect shows_only(tab, none)
}
