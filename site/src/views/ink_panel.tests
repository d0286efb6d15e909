import test_tabs { BrowserTab, css, open_blank_tab, wait }
import ../paper/paper { Paper }
import ../paper/point { Point }
import ../support/gestures {
  blot, hold_squeeze, move_to, open_studio, open_to_ink, press, save_picture, saved_recipe,
  short_dot, squeeze,
}
import ../support/ink_reader { darkness_at, inked_among, pattern_ink, picture_ink, pond_ink }
import ../support/sample_papers { lily_bud, lily_folded_across, lily_middles }
import ../support/stage_reader { attribute_of }
import ../support/svg_shapes { read_shape }

with test_tabs

const switch = "Keep the Heart clean"

// Checks the pattern, the pond and the saved picture, and comes back to the Ink step.
fn expect_inked(tab: BrowserTab, places: [(Int, Int)], wanted: [(Int, Int)]) {
  expect inked_among(pattern_ink(tab), places) == wanted
  expect inked_among(picture_ink(save_picture(tab)), places) == wanted
  expect inked_among(pond_ink(tab), places) == wanted
  tab.click("Ink")
  wait(2s)
}

// Which of these heights, down the middle of the stage, can show the stroke that's being drawn.
fn open_to_the_brush(tab: BrowserTab, heights: [Int]) -> List<Int> {
  clip = read_shape(attribute_of(tab, "#bud > path", "d"))
  heights.filter(y => clip.contains(Point(1000, 1000 * y)))
}

test "a dot inks every petal and not the Heart, until the switch goes off" {
  set_time_limit(120s)
  tab = open_to_ink(lily_bud)
  blot(tab, 0, 0, 1s)
  plain = save_picture(tab)
  for button in ["Ink", "Wash off the ink", switch] { tab.click(button) }
  wait(2s)
  tab.set_frame_rate(50)
  press(tab, 0, 0)
  wait(1s)
  expect tab.is_visible("Through 6 of 7 layers") and tab.count(css("circle.soaked")) == 6
  expect tab.texts(css(".probe li:not(.soaked)")) == ["Heart face up"]
  expect inked_among(pattern_ink(tab), lily_middles) == lily_middles[..6]
  tab.pointer_up()
  tab.set_frame_rate(4)
  expect_inked(tab, lily_middles, lily_middles[..6])
  tab.click(switch)
  expect_inked(tab, lily_middles, lily_middles)
  expect save_picture(tab) == plain
}

test "a squeeze stops short of the Heart, which has its ink once the switch goes off" {
  set_time_limit(120s)
  tab = open_studio()
  for button in ["Star", "Fold every petal", "Ink the bud", switch] { tab.click(button) }
  wait(4s)
  short_dot(tab, 0, 0)
  squeeze(tab, 2s)
  expect tab.is_visible("Squeezed through 12 of 13 layers")
  places = [(0, -730), (0, 0)]
  expect_inked(tab, places, [(0, -730)])
  tab.click("Dry the ink")
  expect inked_among(pattern_ink(tab), places) == [(0, -730)]
  tab.click(switch)
  expect_inked(tab, places, places)
}

test "the keyboard clears the Peacock's Heart and leaves its petals, in one step of Undo" {
  set_time_limit(120s)
  tab = open_studio()
  tab.click("Peacock")
  (peacock, picture) = (pond_ink(tab), save_picture(tab))

  // The Heart is the ninth layer.
  petals = peacock.filter(ink => not ink.zone.starts_with("8-"))
  expect petals != peacock

  tab.click("Ink")
  wait(3s)
  expect not tab.is_checked(switch)
  tab.press_in(switch, "space")
  expect tab.is_checked(switch) and pattern_ink(tab) == petals
  tab.press("ctrl+z")
  expect not tab.is_checked(switch) and pattern_ink(tab) == peacock
  expect save_picture(tab) == picture
  tab.click("Redo")
  expect pond_ink(tab) == petals
}

test "a line on a flat flower stops at the petal's base, even while it's being drawn" {
  set_time_limit(120s)
  tab = open_to_ink(Paper(:lily))
  tab.click(switch)
  heights = [0, -300, -364, -366, -500]
  places = heights.map(y => (0, y))
  press(tab, 0, 0)
  move_to(tab, 0, -600)
  wait(2s)
  expect open_to_the_brush(tab, heights) == [-366, -500]
    and inked_among(pattern_ink(tab), places) == places[3..]
  tab.pointer_up()
  expect inked_among(pond_ink(tab), places) == places[3..]
  expect_inked(tab, places, places[3..])
  tab.click(switch)
  expect_inked(tab, places, places)
}

test "the brush leaves a Heart that's on top clean, and the step says what stops the ink" {
  set_time_limit(120s)
  tab = open_to_ink(lily_folded_across())
  expect tab.has_text(css(".lead"), "Draw on the bud")
  tab.click(switch)
  expect tab.has_text(css(".lead"), "The Heart is folded over some petals")
  press(tab, 0, 500)
  expect open_to_the_brush(tab, [200, 500, 660, 670, 900]) == [670, 900]
  wait(1s)
  expect tab.is_visible("Through 0 of 2 layers")
  expect tab.texts(css(".probe li:not(.soaked)")) == ["Heart face down", "Petal 4 face up"]
  tab.pointer_up()
  for button in ["Fold", "Star", "Fold every petal", "Ink", switch] { tab.click(button) }
  expect tab.is_checked(switch) and tab.has_text(css(".lead"), "Draw on the bud")
}

test "the switch lasts through a reload, being brought back and washing" {
  set_time_limit(120s)
  tab = open_to_ink(lily_bud)
  tab.click(switch)
  blot(tab, 0, 0, 1s)
  tab.reload()
  expect tab.is_checked(switch)
  expect_inked(tab, lily_middles, lily_middles[..6])
  for button in ["Float", "New flower", "Ink"] { tab.click(button) }
  expect not tab.is_checked(switch)
  for button in ["Fold", "Bring back my last flower", "Ink"] { tab.click(button) }
  expect tab.is_checked(switch) and tab.is_visible("1 stroke is wet")
  tab.click("Wash off the ink")
  expect tab.is_checked(switch) and tab.is_visible("No strokes are wet")
}

// This is how a flower was saved before there was a switch.
const old_flower = `{"kind":"lily","folds":[],"strokes":[{"color":"indigo","brush":"fine","dabs":[{"at":{"x":0,"y":0},"dwell":90}]}],"wet_count":1}`

test "a flower that was saved before there was a switch has it off" {
  set_time_limit(120s)
  tab = open_studio()
  tab.store(:local, "flower", old_flower)
  tab.reload()
  expect not tab.is_checked(switch)
  expect_inked(tab, [(0, 0)], [(0, 0)])
}

test "the switch ends a squeeze and keeps it, and another tab follows" {
  set_time_limit(120s)
  tab = open_to_ink(lily_bud)
  short_dot(tab, 0, 0)
  other = open_studio()
  hold_squeeze(tab, 1s)
  tab.press_in(switch, "space")
  wait(1s)
  tab.pointer_up()
  expect saved_recipe(tab).strokes[0].dabs[0].dwell == 1090
  expect other.is_checked(switch)
    and inked_among(pattern_ink(other), lily_middles) == lily_middles[..6]
  for layers in [7, 3] {
    tab.click("Undo")
    expect inked_among(pattern_ink(tab), lily_middles) == lily_middles[..layers]
  }
}

test "a tap works the switch on a phone" {
  set_time_limit(120s)
  tab = open_blank_tab()
  tab.add_touch_screen()
  tab.resize(390, 800)
  tab.visit("/")
  tab.click("Ink")
  expect tab.bounding_box(css(".clean-heart")).height >= 24.0
  for is_on in [true, false] {
    tab.tap(switch)
    expect tab.is_checked(switch) == is_on and saved_recipe(tab).keeps_heart_clean == is_on
  }
}

fn chosen_ink(tab: BrowserTab) -> Text { tab.name_of(css(".wells [aria-pressed=true]")) }

test "the chosen ink fades down a Blossom's petals, and outlasts a new flower but not a reload" {
  set_time_limit(120s)
  tab = open_studio()
  for button in ["Blossom", "Fold every petal", "Ink the bud", "Jade"] { tab.click(button) }
  wait(4s)
  blot(tab, 0, 0, 250ms)
  wait(1s)
  ink = pattern_ink(tab)
  middles = List.filled_by(5, petal => Point.polar(72.0 * F64(petal), 730_000.0)) + [Point(0, 0)]
  expect middles.map(at => darkness_at(ink, at, color: :jade))
    == [0.5, 0.5625, 0.6428, 0.75, 0.9, 0.0]

  for button in ["Float it open", "New flower"] { tab.click(button) }
  expect tab.texts(css(".choices [aria-pressed=true]")) == ["Blossom"]
  expect tab.count(css(".resting .layer")) == 6 and tab.count(css(".face-down")) == 0
  tab.click("Ink")
  expect chosen_ink(tab) == "Jade"
  tab.reload()
  tab.click("Ink")
  expect chosen_ink(tab) == "Indigo"
}
