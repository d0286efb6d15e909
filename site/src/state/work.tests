import json
import random
import test_tabs { BrowserTab, css, open_tab, wait }
import ../ink/stroke { Dab }
import ../paper/paper { Paper }
import ../paper/point { Point }
import ../saving { Saved }
import ../support/gestures {
  blot, face_down, open_saved, open_star_bud, open_studio, open_to_ink, open_two_fold_bud, press,
  rub_the_middle, save_picture, saved_recipe, short_dot,
}
import ../support/sample_papers { lily_with }

with test_tabs

test "folds and ink outlast a reload" {
  tab = open_two_fold_bud()
  blot(tab, 30, 100, 10ms)
  ink = tab.attribute(css("#ink-0 .copy"), "d")
  tab.reload()
  expect face_down(tab) == ["Petal 1", "Petal 4"]
  expect tab.attribute(css("#ink-0 .copy"), "d") == ink and tab.is_visible("Float it open")
}

test "an undone fold stays undone after a reload" {
  tab = open_tab("/")
  tab.click("Fold every petal")
  tab.click("Undo")
  tab.click("Undo")
  tab.click("Redo")
  tab.reload()
  expect tab.count(css(".folds li")) == 5
}

test "Undo goes back 200 steps, and a new stroke leaves nothing to redo" {
  set_time_limit(10m)
  tab = open_to_ink(Paper(:lily))
  for dot in 0..201 {
    press(tab, 20 * (dot % 15) - 140, 20 * (dot / 15) - 140)
    tab.pointer_up()
  }

  for _ in 0..200 { tab.click("Undo") }
  expect tab.is_disabled("Undo") and tab.is_enabled("Redo") and tab.is_visible("1 stroke is wet")
  short_dot(tab, 0, 200)
  expect tab.is_visible("2 strokes are wet") and tab.is_disabled("Redo")
}

test "two tabs share a flower, and neither can undo the other's work" {
  (first, second) = (open_tab("/"), open_tab("/"))
  first.click("Blossom")
  wait(1s)
  second.click("Fold every petal")
  wait(5s)
  expect first.count(css(".folds .closed")) == 5 and first.is_disabled("Undo")
}

test "saved text that makes no sense gives a fresh flower" {
  tab = open_tab("/")
  tab.store(:local, "flower", `{"kind": "star", "folds": 7}`)
  tab.reload()
  expect tab.count(css(".resting .layer")) == 7
}

test "a flower that's full of ink says so, and takes no more" {
  tab = open_tab("/")
  soaked = Stroke { color: :jade, brush: :fine, dabs: List.filled(7999, Dab { at: Point(0, 0) }) }
  tab.store(:local, "flower", json.encode(Recipe { strokes: [soaked] }))
  tab.reload()
  for _ in 0..2 { tab.press_in(css("#surface"), "space") }
  expect tab.is_visible("This flower can't hold any more ink.") and tab.count(css(".copy")) == 2
}

const offer = "Bring back my last flower"

test "if either saved flower makes no sense, the other is still there" {
  set_time_limit(120s)
  tab = open_star_bud()
  short_dot(tab, 0, 0)
  star = saved_recipe(tab)
  for button in ["Fold", "Lotus"] { tab.click(button) }
  tab.store(:local, "flower", "oops", is_heard: false)
  tab.reload()
  expect tab.texts(css(".choices [aria-pressed=true]")) == ["Lily"]
  expect tab.count(css(".resting .layer")) == 7 and face_down(tab).is_empty()
  tab.click(offer)
  expect saved_recipe(tab) == star

  tab.store(:local, "kept", "oops", is_heard: false)
  tab.reload()
  expect tab.is_visible("1 stroke is wet") and face_down(tab).size == 12
  tab.click("Fold")
  expect tab.texts(css(".choices [aria-pressed=true]")) == ["Star"] and not tab.is_visible(offer)
}

test "an inked flower comes back after examples, a reload and a new flower in another tab" {
  set_time_limit(5m)
  tab = open_star_bud()
  rub_the_middle(tab, 5)
  tab.pointer_up()
  picture = save_picture(tab)
  for button in ["New flower", "Peacock", "Fold", "Lily", "Lace"] { tab.click(button) }
  tab.reload()
  tab.click("Fold")
  tab.click(offer)
  expect save_picture(tab) == picture

  second = open_studio()
  second.click("Float")
  second.click("New flower")
  second.close()
  wait(1s)
  expect tab.count(css(".copy")) == 0
  tab.click("Fold")
  tab.click(offer)
  expect save_picture(tab) == picture
}

type Act = ink | wash | pick | watch | bring_back | undo | redo | reload | change_tab

// What the person should have. A flower is their own from when they ink it until it's washed.
data Belongings { shown: Recipe, is_own: Bool = false, kept: Recipe? = none }

// Does one thing from the Fold step, if it's offered.
fn perform(act: Act, tab: BrowserTab) -> Bool {
  button: Str = match act {
    :ink => "Ink"
    :wash => "Wash off the ink"
    :pick => if saved_recipe(tab).kind == :lily { "Blossom" } else { "Lily" }
    :watch => "Fiddleheads"
    :bring_back => offer
    :undo => "Undo"
    :redo => "Redo"
    :reload | :change_tab => "Fold"
  }

  if act == :reload { tab.reload() }
  if not tab.is_visible(button) or tab.is_disabled(button) { return false }
  tab.click(button)
  if act == :ink { tab.press_in(css("#surface"), "space") }
  tab.click("Fold")
  true
}

test "whatever is done in two tabs, the last inked flower that gave way can be brought back" {
  set_time_limit(5m)
  tabs = [open_saved(lily_with([0, 3])), open_studio()]
  var dice = random.new(each(0..6)), active = 0, now = Belongings { shown: saved_recipe(tabs[0]) }
  var past = List<Belongings>(), future = List<Belongings>()
  for _ in 0..50 {
    act = (Act.all[..] + [Act.ink, Act.pick, Act.bring_back])[dice.below(12)]
    if act == :change_tab { active = 1 - active }
    if not perform(act, tabs[active]) { continue }
    wait(250ms)

    (before, shown) = (copy now, saved_recipe(tabs[active]))
    kept = if before.is_own { some(before.shown) } else { before.kept }
    now = match act {
      :ink => Belongings { ..before, shown, is_own: true }
      :wash => Belongings { ..before, shown, is_own: false }
      :pick | :watch => Belongings { shown, kept }
      :bring_back => Belongings {
        shown: before.kept else panic("none was kept"),
        is_own: true,
        kept,
      }
      :undo => past.pop() else panic("nothing was done")
      :redo => future.pop() else panic("nothing was undone")
      :reload | :change_tab => before
    }

    if act == :undo { future.push(before) } else if now != before { past.push(before) }
    expect shown == now.shown
    for tab in tabs { expect tab.is_visible(offer) == (now.kept is not none) }
  }
}

fn open_inked_lily() -> BrowserTab {
  tab = open_saved(lily_with([0, 3]))
  _ = perform(:ink, tab)
  tab
}

test "two inked flowers change places, and Undo swaps them back" {
  tab = open_inked_lily()
  lily = saved_recipe(tab)
  expect not tab.is_visible(offer)
  _ = perform(:pick, tab)

  // The pond leaves the stage with no folds shut, so the lily's have to be shut for it.
  tab.click("Float")
  _ = perform(:ink, tab)
  blossom = saved_recipe(tab)
  tab.click(offer)
  expect saved_recipe(tab) == lily and face_down(tab) == ["Petal 1", "Petal 4"]
  tab.click("Undo")
  expect saved_recipe(tab) == blossom
  tab.reload()
  for flower in [lily, blossom] {
    tab.click("Fold")
    tab.click(offer)
    expect saved_recipe(tab) == flower
  }
}

test "a flower isn't written over when there's no room to keep it" {
  tab = open_inked_lily()
  lily = saved_recipe(tab)
  tab.set_storage_full(true)
  tab.click("Star")
  expect saved_recipe(tab) == lily and tab.stored(:local, "kept") is none
  tab.set_storage_full(false)
  tab.click("Lotus")
  tab.reload()
  expect saved_recipe(tab).kind == :lotus
  tab.click(offer)
  expect saved_recipe(tab) == lily
}

test "a change that wasn't saved isn't mixed into what another tab saves next" {
  tab = open_inked_lily()
  lily = saved_recipe(tab)
  for act in [Act.pick, Act.ink] { _ = perform(act, tab) }
  other = open_studio()
  tab.set_storage_full(true)
  tab.click("Star")
  tab.set_storage_full(false)

  // The other tab goes on with the Blossom, so that never gave way.
  for inker in [other, tab] {
    _ = perform(:ink, inker)
    wait(1s)
  }

  tab.reload()
  expect saved_recipe(tab).kind == :blossom and saved_recipe(tab).strokes.size == 3
  for button in ["Fold", offer] { tab.click(button) }
  expect saved_recipe(tab) == lily
}

// That's how they're left if there's no room to tidy up, or the tab closes first.
test "a kept flower that was saved inside the current one comes before the one under its own key" {
  (tab, star) = (open_studio(), Recipe { kind: :star })
  kept = each(some(star), none)
  tab.store(:local, "kept", json.encode(Recipe { kind: :lotus }))
  tab.store(:local, "flower", json.encode(Saved { kept: some(kept) }))
  for _ in 0..2 {
    tab.reload()
    expect tab.is_visible(offer) == (kept is not none)
    tab.click("Blossom")
  }

  if kept is not none {
    tab.click(offer)
    expect saved_recipe(tab) == star
  }
}
