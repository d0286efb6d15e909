import test_tabs { BrowserTab, css, wait }
import ../support/gestures {
  blot, hold_squeeze, move_to, open_saved, open_studio, open_to_ink, press, save_picture,
  saved_recipe, short_dot, squeeze,
}
import ../support/sample_papers { lily_bud, star_bud }
import ../support/sample_strokes { all_the_ink }

with test_tabs

const button = "Squeeze the bud"

fn open_dotted_bud() -> BrowserTab {
  tab = open_to_ink(lily_bud)
  short_dot(tab, 0, 0)
  tab
}

// How long the first dab of each saved stroke has soaked.
fn dwells(tab: BrowserTab) -> List<Int> {
  saved_recipe(tab).strokes.map(line => Int(line.dabs[0].dwell))
}

fn readout(tab: BrowserTab) -> Text { tab.texts(css(".readout"))[0] }

type Way = mouse | finger | space

fn take_hold(tab: BrowserTab, way: Way) {
  match way {
    :mouse => hold_squeeze(tab, 0s)
    :finger => tab.finger_down(button, 10.0, 10.0)
    :space => {
      tab.focus(button)
      tab.key_down("space")
    }
  }
}

fn release(tab: BrowserTab, way: Way) {
  match way {
    :mouse => tab.pointer_up()
    :finger => tab.finger_up()
    :space => tab.key_up("space")
  }
}

test "squeezes add up, whatever holds the button, and each is one step of Undo" {
  set_time_limit(120s)
  (tab, way) = (open_dotted_bud(), each(Way.all))
  tab.set_frame_rate(50)
  for (time, layers, dwell) in [(160ms, 5, 250), (250ms, 7, 500)] {
    take_hold(tab, way)
    wait(time)
    expect readout(tab) == "Squeezed through {layers} of 7 layers"
    release(tab, way)
    expect readout(tab) == "Squeezed through {layers} of 7 layers" and dwells(tab) == [dwell]
  }

  move_to(tab, 0, 10)
  expect readout(tab) == "7 layers here"
  for (step, dwell) in [("Undo", 250), ("Undo", 90), ("Redo", 250)] {
    tab.click(step)
    expect dwells(tab) == [dwell]
  }
}

test "a squeezed dot has the picture of one that was held for as long" {
  set_time_limit(120s)
  tab = open_dotted_bud()
  for time in [160ms, 250ms] { squeeze(tab, time) }
  picture = save_picture(tab)
  for step in ["Ink", "Wash off the ink"] { tab.click(step) }
  wait(2s)
  blot(tab, 0, 0, 500ms)
  expect save_picture(tab) == picture
}

test "a squeeze stops at a minute in all, and is still a step of Undo after that" {
  set_time_limit(120s)
  tab = open_to_ink(lily_bud)
  tab.set_frame_rate(1)
  press(tab, 0, 0)
  wait(59s)
  tab.pointer_up()
  for _ in 0..2 { squeeze(tab, 5s) }
  for dwell in [60_000, 60_000, 59_000] {
    expect dwells(tab) == [dwell]
    tab.click("Undo")
  }
}

test "Escape drops a squeeze, even if the button stays down" {
  set_time_limit(120s)
  (tab, way) = (open_dotted_bud(), each(Way.all))
  take_hold(tab, way)
  wait(1s)
  tab.press("escape")
  if way == :space { tab.key_repeat("space") }
  wait(1s)
  release(tab, way)
  expect dwells(tab) == [90] and readout(tab) == "7 layers here"
  tab.click("Undo")
  expect dwells(tab) == []
}

test "hiding the tab or leaving the step ends a squeeze, and keeps it" {
  set_time_limit(120s)
  (tab, hides) = (open_dotted_bud(), each(true, false))
  way: Way = if hides { :mouse } else { :space }
  take_hold(tab, way)
  wait(160ms)
  if hides { tab.hide() } else { tab.click("Fold") }
  expect dwells(tab) == [250]
  wait(10s)
  if hides { tab.show() } else { tab.click("Ink") }
  wait(1s)
  release(tab, way)
  expect dwells(tab) == [250]
}

test "a squeeze goes on if the mouse strays, and ends when that lifts" {
  set_time_limit(120s)
  tab = open_dotted_bud()
  hold_squeeze(tab, 100ms)
  move_to(tab, 100, 0)
  tab.press("space")
  wait(100ms)
  tab.pointer_up()
  wait(1s)
  expect dwells(tab) == [290]
}

test "a stroke can't begin during a squeeze" {
  set_time_limit(120s)
  (tab, way) = (open_dotted_bud(), each(Way.finger, Way.space))
  take_hold(tab, way)
  wait(100ms)
  press(tab, 100, 0)
  wait(100ms)
  expect tab.count(css(".draft")) == 0
  release(tab, way)
  move_to(tab, 200, 0)
  tab.pointer_up()
  expect dwells(tab) == [290]
}

test "a squeeze can't begin during a stroke, nor cut it short" {
  set_time_limit(120s)
  (tab, way, is_dry) = (open_dotted_bud(), each(Way.mouse, Way.finger), each(false, true))
  if is_dry { tab.click("Dry the ink") }
  tab.focus(css("#surface"))
  tab.key_down("space")
  wait(100ms)
  if way == :mouse {
    tab.point_at(css(".squeeze"), 10.0, 10.0)
    tab.pointer_down()
  } else {
    tab.finger_down(css(".squeeze"), 10.0, 10.0)
  }

  wait(100ms)
  release(tab, way)
  wait(100ms)
  tab.key_up("space")
  expect dwells(tab) == [90, 300]
}

test "a squeeze is dropped if another tab dries the ink" {
  set_time_limit(120s)
  (tab, other) = (open_dotted_bud(), open_studio())
  hold_squeeze(tab, 500ms)
  other.click("Dry the ink")
  wait(1s)
  tab.pointer_up()
  expect dwells(tab) == [90] and tab.is_disabled("Undo")
  short_dot(tab, 100, 0)
  expect dwells(tab) == [90, 90]
}

// The copies of this much ink take over 3 MB, and each squeeze makes them afresh.
test "the steps of Undo don't each keep the copies of the squeezed ink" {
  set_time_limit(5m)
  bud = star_bud.paper()
  tab = open_to_ink(bud, all_the_ink(bud.layers)[..10], wet_count: 10)
  squeeze(tab, 10ms)
  wait(2s)
  before = tab.memory()
  for _ in 0..10 { squeeze(tab, 10ms) }
  wait(2s)
  expect tab.memory() - before < 10_000_000
}

const switch = "Keep the Heart clean"

// A Lily bud with its top edge turned down, which brings the Heart over the thickest place.
fn open_turned_down_bud() -> BrowserTab {
  tab = open_saved(lily_bud)
  tab.resize(1280, 800)
  wait(2s)
  press(tab, 0, -340)
  move_to(tab, 0, -100)
  tab.pointer_up()
  for step in ["Ink", switch] { tab.click(step) }
  wait(3s)
  tab
}

test "with a clean Heart, a squeeze counts the layers where its ink is" {
  set_time_limit(120s)
  tab = open_turned_down_bud()
  short_dot(tab, 0, 150)
  squeeze(tab, 2s)
  expect readout(tab) == "Squeezed through 6 of 7 layers"
  tab.click(switch)
  squeeze(tab, 2s)
  expect readout(tab) == "Squeezed through 12 of 12 layers"
}

test "a squeeze says 0 only while a clean Heart stops all the wet ink" {
  set_time_limit(120s)
  tab = open_turned_down_bud()
  short_dot(tab, 0, -150)
  squeeze(tab, 2s)
  expect tab.count(css(".copy, .pattern .ink path")) == 0
  expect readout(tab) == "Squeezed through 0 of 9 layers"
  short_dot(tab, 0, 150)
  squeeze(tab, 2s)
  expect tab.count(css(".pattern .ink path")) > 0
  expect readout(tab) == "Squeezed through 6 of 7 layers"
}

test "a dry dot isn't counted, and pointing at the pattern takes the count away" {
  set_time_limit(120s)
  tab = open_turned_down_bud()
  short_dot(tab, 0, 150)
  tab.click("Dry the ink")
  short_dot(tab, 0, -150)
  squeeze(tab, 2s)
  expect readout(tab) == "Squeezed through 0 of 9 layers"
  tab.point_at(css(".pattern .marks"), 0.0, 150_000.0)
  expect readout(tab) == "7 layers here"
}
