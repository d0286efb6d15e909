import random
import test_tabs { BrowserTab, css, wait }
import ../ink/stroke { Dab }
import ../paper/point { Point }
import ../support/gestures {
  blot, face_down, move_to, open_saved, open_star_bud, open_studio, open_two_fold_bud, press,
  rub_the_middle, saved_recipe, tap,
}
import ../support/ink_reader { ink_under }
import ../support/sample_papers { lily_bud, lily_with, star_bud }
import ../support/stage_reader { pointer_place }
import ../support/svg_shapes { read_shape }
import ../support/time_model { Visit, expect_time_adds_up, wandering }

with test_tabs

// Where on the flat flower the ink in a zone is drawn, to the nearest ten thousand steps, and how
// dark it is.
fn ink_in(tab: BrowserTab, layer: Int, depth: Int) -> Text? {
  zone = "#ink-{layer} > [clip-path='url(#zone-{layer}-{depth})']"
  if tab.count(css("{zone} .copy")) == 0 { return none }
  path = try tab.attribute(css("{zone} .copy"), "d")
  center = path[1..].cut('m').0
    .split(' ')
    .list()
    .map(
      steps => "{((steps.to_float() else panic("not a number")) / 1e4).round().to_int_clamped() * 10}"
    )
  "{center.join(", ")} at {try tab.attribute(css(zone), "fill-opacity")}"
}

test "a blot goes deeper the longer it's held, and leaves mirrored, fading copies" {
  set_time_limit(120s)
  (dwell, reached) = each((10ms, 1), (45ms, 2), (120ms, 3))
  tab = open_two_fold_bud()
  blot(tab, 30, 100, dwell)
  tab.click("Float it open")

  // The creases are at 365 and -365, so 100 is mirrored to 630 and to -830.
  all: List<Text> = ["30, 630 at 0.9000", "30, -830 at 0.7500", "30, 100 at 0.6428"]
  expect [0, 1, 2].filter_map(depth => ink_in(tab, depth, depth)) == all[..reached]
}

test "a stroke has the chosen color and brush" {
  tab = open_two_fold_bud()
  tab.click("Jade")
  tab.click("Broad")
  blot(tab, 0, 0, 0ms)
  expect tab.attribute(css("#ink-0 .copy"), "fill") == "#0a7560"
  expect tab.attribute(css("#ink-0 .copy"), "d")?.contains("m-15180 0") == true
}

test "Escape or an interrupted touch drops a stroke" {
  tab = open_two_fold_bud()
  tab.finger_down(css("#surface"), 0.0, 0.0)
  expect tab.count(css(".draft")) == 1
  if each(true, false) {
    tab.press("escape")
    tab.finger_up()
  } else {
    tab.cancel_touch()
  }

  expect tab.count(css(".draft")) == 0 and tab.is_disabled("Wash off the ink")
}

test "touching a flower that's still closing shuts it before the ink lands" {
  tab = open_studio()
  tab.click("Fold every petal")
  tab.click("Ink the bud")
  press(tab, 0, 0)
  expect face_down(tab).size == 6 and tab.count(css(".flap")) == 0
}

test "ink sets the folds until it's washed off, and washing can be undone" {
  tab = open_two_fold_bud()
  blot(tab, 30, 100, 10ms)
  tab.click("Fold")
  wait(2s)
  tap(tab, 600, -350)
  expect tab.is_visible("The ink has set these folds. Wash it off to fold again.")
  tab.click("Wash off the ink")
  tap(tab, 600, -350)
  expect face_down(tab).size == 3 and tab.count(css(".copy")) == 0
  tab.click("Undo")
  tab.click("Undo")
  expect ink_in(tab, 0, 0) == "30, 630 at 0.9000"
}

test "a stroke follows the pointer, and is clipped to where its layer lies when flat" {
  tab = open_two_fold_bud()
  press(tab, 0, 0)
  move_to(tab, 0, 100)
  tab.pointer_up()

  // There's a disc at the start, and one for every 8 along. 0 is mirrored to 730.
  paint = read_shape(tab.attribute(css("#ink-0 .copy"), "d") else "")
  for dab in 0..13 { expect paint.contains(Point(0, 730_000 - 8000 * dab)) }
  expect not paint.contains(Point(0, 742_000)) and not paint.contains(Point(0, 622_000))

  // The top layer is the bottom petal, so its outline is all below the middle.
  outline = tab.attribute(css("#zone-0-0 path"), "d") else ""
  heights = outline.split('L').list().filter_map(corner => corner.cut(' ').1?.to_int())
  expect heights.min() == 365_000 and heights.max() == 1_000_000
}

// A bud that has room for this many more dabs.
fn open_with_ink_left(dabs: Int) -> BrowserTab {
  used = List.filled(8000 - dabs, Dab { at: Point(0, -300_000) })
  tab = open_saved(lily_bud, [Stroke { color: :jade, brush: :fine, dabs: used }])
  wait(2s)
  tab
}

test "a stroke that runs out of ink ends there, and says so at once" {
  set_time_limit(120s)
  tab = open_with_ink_left(20)
  press(tab, -300, 0)
  move_to(tab, 300, 0)
  wait(3s)
  was_told = tab.is_visible("This flower can't hold any more ink.")
  tab.pointer_up()
  expect saved_recipe(tab).strokes[1].dabs.map(dab => dab.dwell) == List.filled(20, 0)
  expect was_told and tab.texts(css(".toasts")).join("").split_text("any more ink").size == 2
}

// The brush jumps between spots that are 200 or more apart, and rests at each. A resting brush
// feeds the 96 of line behind it.
test "however much ink is left, no dab soaks for longer than the brush rested beside it" {
  set_time_limit(120s)
  left = each(1, 12, 40, 90, 7999)
  (tab, spots) = (open_with_ink_left(left), [(-200, -100), (200, -100), (200, 100), (-200, 100)])
  var dice = random.new(left), rests = List<(Point, Int)>()
  for (x, y) in spots {
    if rests.is_empty() { press(tab, x, y) } else { move_to(tab, x, y) }
    milliseconds = 500 + 250 * dice.below(5)
    wait(Duration.from_ms(milliseconds))
    rests.push((Point(x * 1000, y * 1000), milliseconds))
  }

  tab.pointer_up()
  dabs = saved_recipe(tab).strokes[1].dabs
  expect dabs.size == min(left, 126) and dabs[0].dwell >= 250
  for dab in dabs {
    beside = rests.filter(rest => rest.0.distance_to(dab.at) < 100_000.0)
    expect dab.dwell <= beside.sum(rest => rest.1)
  }
}

// The ink under a spot of a Star bud. The page is left where it was, on the Ink step.
fn star_ink_at(tab: BrowserTab, x: Int) -> List<F64> {
  tab.click("Float")
  opacities = ink_under(tab, star_bud.paper(), Point(x * 1000, 0))
  tab.click("Ink")
  wait(2s)
  opacities
}

fn inked_layers(opacities: [F64]) -> Int { opacities.count(opacity => opacity > 0.0) }

test "five seconds of small circles go through a Star bud, and the page says so" {
  set_time_limit(120s)
  tab = open_star_bud()
  rub_the_middle(tab, 5)
  expect tab.is_visible("Through 13 of 13 layers") and tab.count(css("li.soaked")) == 13
  tab.pointer_up()
  ink = star_ink_at(tab, 20)
  expect inked_layers(ink) == 13 and ink.size == 13
  for depth in 1..13 { expect ink[depth] < ink[depth - 1] }
  tab.reload()
  expect star_ink_at(tab, 20) == ink
}

fn open_star_with_fine_brush() -> BrowserTab {
  tab = open_star_bud()
  tab.click("Fine")
  tab
}

test "a trembling hand soaks as deep as a still one" {
  set_time_limit(120s)
  tab = open_star_with_fine_brush()
  tab.set_frame_rate(30)
  press(tab, 0, 0)
  for move in 1..=50 {
    wait(40ms)
    move_to(tab, Point.polar(43.2 * F64(move), 9.0).x, 0)
  }

  tab.pointer_up()
  tab.set_frame_rate(4)
  expect inked_layers(star_ink_at(tab, 0)) == 13
}

test "separate strokes don't add up" {
  set_time_limit(120s)
  tab = open_star_with_fine_brush()
  for _ in 0..10 { blot(tab, 0, 0, 250ms) }
  expect star_ink_at(tab, 0).map(opacity => opacity > 0.0)
    == List.filled(5, true) + List.filled(8, false)
}

// Draws from (-300, 0) to the middle in half a second, and returns the dabs left of (-200, 0).
fn draw_in_and_rest(tab: BrowserTab, rest: Duration) -> List<Dab> {
  tab.set_frame_rate(50)
  press(tab, -300, 0)
  for move in 1..=25 {
    wait(20ms)
    move_to(tab, 12 * move - 300, 0)
  }

  wait(rest)
  tab.pointer_up()
  tab.set_frame_rate(4)
  saved_recipe(tab).strokes[0].dabs.filter(dab => dab.at.x < -200_000)
}

test "resting at the end of a line soaks that end, and leaves the other as it was" {
  set_time_limit(120s)
  tab = open_star_with_fine_brush()
  far_end = draw_in_and_rest(tab, 0s)
  far_ink = star_ink_at(tab, -250)
  expect far_end.size == 13 and inked_layers(far_ink) > 0
  tab.click("Wash off the ink")
  expect draw_in_and_rest(tab, 5s) == far_end
  expect inked_layers(star_ink_at(tab, 0)) == 13 and star_ink_at(tab, -250) == far_ink
}

test "however the brush wanders, each point soaks for all the time that the brush was over it" {
  set_time_limit(120s)
  (tab, size) = (open_two_fold_bud(), each(Brush.all))
  tab.click(size.label)
  tab.set_frame_rate(20)
  var visits = List<Visit>()
  for aim in wandering(size.radius, 60) {
    move_to(tab, aim.at.x / 1000, aim.at.y / 1000)
    if visits.is_empty() { tab.pointer_down() }
    visits.push(Visit { at: pointer_place(tab), time: aim.time })
    wait(Duration.from_ms(aim.time))
  }

  tab.pointer_up()
  expect_time_adds_up(saved_recipe(tab).strokes[0], visits)
}

test "a rest counts in full however few frames there are" {
  tab = open_saved(lily_with([0]))
  tab.click("Ink")
  wait(2s)
  tab.set_frame_rate(1)
  tab.focus(css("#surface"))
  tab.key_down("space")
  wait(2300ms)
  tab.key_up("space")
  expect saved_recipe(tab).strokes[0].dabs.map(dab => dab.dwell) == [2300]
}

// test/timing.mjs tries these on other screens, whose frames aren't whole milliseconds.
test "a press inks just the layers that it had time to reach" {
  set_time_limit(120s)
  (tab, (time, layers)) = (open_star_bud(), each((1610ms, 13), (1500ms, 12)))
  blot(tab, 0, 0, time)
  expect star_ink_at(tab, 0).map(opacity => opacity > 0.0)
    == List.filled_by(13, depth => depth < layers)
}
