// The flower that's being made, the one that's kept, and their history. Every change is saved in
// the browser.
import storage
import extra/undo
import ../desk { Desk }
import ../flower { Flower, PackedFlower }
import ../ink/stroke { Stroke }
import ../paper/flap { Fold }
import ../recipe { Recipe }
import ./notice

const unsaved = "Your changes couldn't be saved on this device."

data UndoStep { flower: PackedFlower, kept: Frozen<Recipe>? }

live saved =
  storage.slot("flower", Recipe {}, shows_notice: false, on.outside_change: adopt_saved())

live saved_kept =
  storage.slot<Recipe?>("kept", none, shows_notice: false, on.outside_change: adopt_kept())

var on_desk = Desk { flower: saved_flower(), kept: kept_recipe() }
var history = undo.History<UndoStep>.new(max_steps: 200)

// How many saves in a row have failed.
var failed_saves = 0

pub live current = @on_desk.flower
pub live can_bring_back = @on_desk.kept is not none
pub live can_undo = @history.can_undo()
pub live can_redo = @history.can_redo()

pub fn replace_with(other: Flower) { change(it => it.replace_with(other)) }

pub fn bring_back() { change(it => it.bring_back()) }

pub fn fold(next: Fold) { change(it => it.flower.fold(next)) }

pub fn draw(line: Stroke) { change(it => it.flower.draw(line)) }

// It's a step of Undo even if the ink had already soaked for as long as it can.
pub fn squeeze(time: Size) {
  @history.record(step_for(@on_desk))
  @on_desk.flower.squeeze(time)
  save()
}

pub fn dry() { change(it => it.flower.dry()) }

pub fn keep_heart_clean(is_on: Bool) { change(it => it.flower.keep_heart_clean(is_on)) }

pub fn wash() { change(it => it.flower.wash()) }

fn change<E>(make_change: fn(edit Desk) fails E) fails E {
  var after = @on_desk
  make_change(edit after)
  if after != @on_desk {
    @history.record(step_for(@on_desk))
    @on_desk = after
  }

  save()
}

pub fn go_back() {
  var step = step_for(@on_desk)
  if @history.undo(edit step) { go_to(step) }
}

pub fn go_forward() {
  var step = step_for(@on_desk)
  if @history.redo(edit step) { go_to(step) }
}

fn step_for(now: Desk) -> UndoStep { UndoStep { flower: now.flower.packed(), kept: now.kept } }

fn go_to(step: UndoStep) {
  @on_desk = Desk { flower: step.flower.unpacked(@current), kept: step.kept }
  save()
}

// A flower isn't written over until it's safely kept.
fn save() {
  kept = @on_desk.kept?.value
  if kept != @saved_kept.value or @saved_kept.has_failed { @saved_kept.set(kept) }
  if not @saved_kept.has_failed { @saved.set(Recipe.for_flower(@current)) }
  @failed_saves = if @saved_kept.has_failed or @saved.has_failed { @failed_saves + 1 } else { 0 }
}

// A task runs after the handler that saved, so no other notice from that can hide this one.
task warn_if_unsaved {
  restart on @failed_saves

  if @failed_saves > 0 { notice.show(unsaved, duration: 0s) } else { notice.take_back(unsaved) }
}

fn saved_flower() -> Flower { @saved.value.follow() else Flower(:lily) }

fn kept_recipe() -> Frozen<Recipe>? { @saved_kept.value.map(it => Frozen.of(it)) }

// The history goes, or Undo would erase what the other tab did.
fn adopt_saved() {
  @on_desk.flower = saved_flower()
  @history.clear()
}

fn adopt_kept() {
  @on_desk.kept = kept_recipe()
  @history.clear()
}
