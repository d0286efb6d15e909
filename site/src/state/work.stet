// The flower that's being made, the one that's kept, and their history. Every change is saved in
// the browser.
import storage
import extra/undo
import ../desk { Desk }
import ../flower { Flower }
import ../ink/stroke { Stroke }
import ../paper/flap { Fold }
import ../recipe { Recipe }
import ./notice

const unsaved = "Your changes couldn't be saved on this device."

live saved =
  storage.slot("flower", Recipe {}, shows_notice: false, on.outside_change: adopt_saved())

live saved_kept =
  storage.slot<Recipe?>("kept", none, shows_notice: false, on.outside_change: adopt_kept())

var on_desk = Desk { flower: saved_flower(), kept: kept_recipe() }
var history = undo.History<Desk>.new(max_steps: 200)

// How many saves in a row have failed.
var failed_saves = 0

pub live current = @on_desk.flower
pub live can_bring_back = @on_desk.kept is not none
pub live can_undo = @history.can_undo()
pub live can_redo = @history.can_redo()

pub fn replace_with(other: Flower) {
  @history.change(edit @on_desk, it => it.replace_with(other))
  save()
}

pub fn bring_back() {
  @history.change(edit @on_desk, it => it.bring_back())
  save()
}

pub fn fold(next: Fold) {
  @history.change(edit @on_desk, it => it.flower.fold(next))
  save()
}

pub fn draw(line: Stroke) {
  @history.change(edit @on_desk, it => it.flower.draw(line))
  save()
}

// It's a step of Undo even if the ink had already soaked for as long as it can.
pub fn squeeze(time: Size) {
  @history.record(@on_desk)
  @on_desk.flower.squeeze(time)
  save()
}

pub fn dry() {
  @history.change(edit @on_desk, it => it.flower.dry())
  save()
}

pub fn wash() {
  @history.change(edit @on_desk, it => it.flower.wash())
  save()
}

pub fn go_back() {
  if @history.undo(edit @on_desk) { save() }
}

pub fn go_forward() {
  if @history.redo(edit @on_desk) { save() }
}

// A flower isn't written over until it's safely kept.
fn save() {
  kept = @on_desk.kept?.value
  if kept != @saved_kept.value or @saved_kept.has_failed { @saved_kept.set(kept) }
  if not @saved_kept.has_failed { @saved.set(Recipe.for_flower(@current)) }
  @failed_saves = if @saved_kept.has_failed or @saved.has_failed { @failed_saves + 1 } else { 0 }
}

// A task runs after the handler that saved, so no other notice from that can hide this one.
task warn_if_unsaved {
  restart on @failed_saves

  if @failed_saves > 0 { notice.show(unsaved, duration: 0s) } else { notice.take_back(unsaved) }
}

fn saved_flower() -> Flower { @saved.value.follow() else Flower(:lily) }

fn kept_recipe() -> Frozen<Recipe>? { @saved_kept.value.map(it => Frozen.of(it)) }

// The history goes, or Undo would erase what the other tab did.
fn adopt_saved() {
  @on_desk.flower = saved_flower()
  @history.clear()
}

fn adopt_kept() {
  @on_desk.kept = kept_recipe()
  @history.clear()
}
