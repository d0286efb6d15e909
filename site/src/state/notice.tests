import random
import test_tabs { BrowserTab, css, open_blank_tab, wait }
import ../support/gestures { blot, move_to, press }
import ../support/stage_reader { is_uncovered, resting_outlines }

with test_tabs

const inked = "The ink has set these folds. Wash it off to fold again."
const fresh = "Here's a fresh sheet. Undo brings the last flower back."
const heart = "Some of the flower's heart has to stay on the table."
const unsaved = "Your changes couldn't be saved on this device."

// Stet puts notices of its own in #notices.
const any_notice = ".toast, #notices [role=alert]"

// Whether the page shows just this notice, or none.
fn shows_only(tab: BrowserTab, text: Str?) -> Bool {
  shown = tab.texts(css(any_notice))
  if text is some(words) { shown is [only] and only.starts_with(words) } else { shown.is_empty() }
}

// A flat Lily with a dot of ink, on a phone's Fold step.
fn open_dotted_lily(has_touch: Bool = false) -> BrowserTab {
  tab = open_blank_tab()
  if has_touch { tab.add_touch_screen() }
  tab.set_frame_rate(4)
  tab.visit("/")
  tab.resize(390, 800)
  tab.click("Ink")
  wait(2s)
  blot(tab, 0, 0, 0ms)
  tab.click("Fold")
  wait(2s)
  tab
}

fn tap_petal_four(tab: BrowserTab) {
  press(tab, 0, 800)
  tab.pointer_up()
}

fn leaves_the_controls_clear(tab: BrowserTab) -> Bool {
  controls = tab.bounding_boxes(css("[role=tab], .history button"))
  tab.bounding_boxes(css(any_notice)).all(box => not controls.any(it => it.overlaps(box)))
}

test "three taps give one notice, which covers nothing and goes five seconds after the last" {
  set_time_limit(120s)
  tab = open_dotted_lily()
  for pause in [2s, 2s, 4990ms] {
    tap_petal_four(tab)
    always(() => tab.count(css(any_notice)) == 1, () => wait(pause))
    expect shows_only(tab, inked)
    expect is_uncovered(tab, resting_outlines(tab)) and leaves_the_controls_clear(tab)
  }

  wait(20ms)
  expect shows_only(tab, none)
}

test "a notice goes at a move to another step, unless it came with that move" {
  set_time_limit(120s)
  tab = open_dotted_lily()
  tap_petal_four(tab)
  tab.click("Fold")
  expect shows_only(tab, inked)
  tab.click("Float")
  expect shows_only(tab, none)
  tab.click("New flower")
  wait(4990ms)
  expect shows_only(tab, fresh) and tab.is_visible("Fold every petal")
}

test "the notice that a flower wasn't saved is the only one too" {
  set_time_limit(120s)
  tab = open_dotted_lily()
  tab.click("Float")
  tab.set_storage_full(true)
  tab.click("New flower")
  expect shows_only(tab, unsaved)
  wait(20s)
  expect shows_only(tab, unsaved)
  tab.set_storage_full(false)
  tab.click("Star")
  expect shows_only(tab, none)
}

type Act = fold | ink | float | use_the_step | pick | pause

// Does what the step is for, and returns the notice that's due. The fold that it tries is refused.
fn use_step(tab: BrowserTab, step: Act, has_ink: Bool) -> Text? {
  if step == :float {
    tab.click("New flower")
    return if has_ink { fresh } else { none }
  }

  press(tab, 0, 300)
  if step == :fold { move_to(tab, 0, 900) }
  tab.pointer_up()
  if step == :ink { none } else if has_ink { inked } else { heart }
}

test "whatever is done, just the latest notice shows, for five seconds or until the step changes" {
  set_time_limit(5m)
  tab = open_dotted_lily()
  var dice = random.new(each(0..3)), step = Act.fold, has_ink = true, is_lily = true
  var due: Text? = none, age = 0
  for _ in 0..50 {
    act = (Act.all[..] + [Act.use_the_step, Act.use_the_step, Act.pause])[dice.below(9)]
    var next = step, raised: Text? = none
    match act {
      :fold | :ink | :float => {
        tab.click(["Fold", "Ink", "Float"][Int(act)])
        next = act
      }
      :use_the_step => {
        raised = use_step(tab, step, has_ink)
        has_ink = step == :ink or (step == :fold and has_ink)
        if step == :float { next = :fold }
      }
      :pick => if step == :fold {
        tab.click(if is_lily { "Lotus" } else { "Lily" })
        if has_ink { raised = fresh }
        (has_ink, is_lily) = (false, not is_lily)
      }
      :pause => {}
    }

    if raised is not none or next != step { (due, age, step) = (raised, 0, next) }
    expect shows_only(tab, if age < 5000 { due } else { none })
    always(() => tab.count(css(any_notice)) <= 1, () => wait(1200ms))
    age += 1200
    expect shows_only(tab, if age < 5000 { due } else { none })
  }
}

test "in a window of any shape, a notice lies over no tab, nor over Undo or Redo" {
  set_time_limit(120s)

  // The look is larger on a touch screen.
  tab = open_dotted_lily(has_touch: each(false, true))
  tap_petal_four(tab)
  for width in [320, 360, 390, 568, 736, 740, 1280] {
    for height in [320, 390, 800] {
      tab.resize(width, height)
      expect shows_only(tab, inked) and leaves_the_controls_clear(tab)
    }
  }
}

test "a notice can be dismissed, and the next still gets its five seconds" {
  set_time_limit(120s)
  tab = open_dotted_lily()
  tap_petal_four(tab)
  wait(3s)
  tab.click("Dismiss")
  expect shows_only(tab, none)
  tap_petal_four(tab)
  wait(4990ms)
  expect shows_only(tab, inked)
  wait(20ms)
  expect shows_only(tab, none)
}
