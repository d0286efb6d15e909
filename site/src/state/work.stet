// The flower that's being made, the one that's kept, and their history. Every change is saved in
// the browser.
import json
import storage
import extra/undo
import ../desk { Desk }
import ../flower { Flower, PackedFlower }
import ../ink/stroke { Stroke }
import ../paper/flap { Fold }
import ../recipe { Recipe }
import ../saving { Pair, Saved, Stored, Write }
import ./notice

const unsaved = "Your changes couldn't be saved on this device."

data UndoStep { flower: PackedFlower, kept: Frozen<Recipe>? }

// These are only written. Once a slot is refused a value, it goes on giving that in place of what
// the browser has, and hears no other tab.
live flower_slot = storage.slot("flower", Saved {}, shows_notice: false)
live kept_slot = storage.slot<Recipe?>("kept", none, shows_notice: false)

live flower_watch = storage.watch("flower", on.outside_change: adopt_stored())
live kept_watch = storage.watch("kept", on.outside_change: adopt_stored())

var stored = read_stored()
var on_desk = desk_for(@stored.pair())
var history = undo.History<UndoStep>.new(max_steps: 200)

// How many saves in a row have failed.
var failed_saves = 0

pub live current = @on_desk.flower
pub live can_bring_back = @on_desk.kept is not none
pub live can_undo = @history.can_undo()
pub live can_redo = @history.can_redo()

pub fn replace_with(other: Flower) { change(it => it.replace_with(other)) }

pub fn bring_back() { change(it => it.bring_back()) }

pub fn fold(next: Fold) { change(it => it.flower.fold(next)) }

pub fn draw(line: Stroke) { change(it => it.flower.draw(line)) }

// It's a step of Undo even if the ink had already soaked for as long as it can.
pub fn squeeze(time: Size) {
  @history.record(step_for(@on_desk))
  @on_desk.flower.squeeze(time)
  save()
}

pub fn dry() { change(it => it.flower.dry()) }

pub fn keep_heart_clean(is_on: Bool) { change(it => it.flower.keep_heart_clean(is_on)) }

pub fn wash() { change(it => it.flower.wash()) }

fn change<E>(make_change: fn(edit Desk) fails E) fails E {
  var after = @on_desk
  make_change(edit after)
  if after != @on_desk {
    @history.record(step_for(@on_desk))
    @on_desk = after
  }

  save()
}

pub fn go_back() {
  var step = step_for(@on_desk)
  if @history.undo(edit step) { go_to(step) }
}

pub fn go_forward() {
  var step = step_for(@on_desk)
  if @history.redo(edit step) { go_to(step) }
}

fn step_for(now: Desk) -> UndoStep { UndoStep { flower: now.flower.packed(), kept: now.kept } }

fn go_to(step: UndoStep) {
  @on_desk = Desk { flower: step.flower.unpacked(@current), kept: step.kept }
  save()
}

fn save() {
  pair = Pair { flower: Recipe.for_flower(@current), kept: @on_desk.kept?.value }
  @failed_saves += 1
  for write in @stored.writes_for(pair) {
    if not make(write) { return }
    @stored = @stored.after(write)
    @failed_saves = 0
  }
}

// Returns false if the browser refused it.
fn make(write: Write) -> Bool {
  match write {
    :flower(next) => {
      @flower_slot.set(next)
      not @flower_slot.has_failed
    }
    :kept(next) => {
      @kept_slot.set(next)
      not @kept_slot.has_failed
    }
  }
}

// A task runs after the handler that saved, so no other notice from that can hide this one.
task warn_if_unsaved {
  restart on @failed_saves

  if @failed_saves > 0 { notice.show(unsaved, duration: 0s) } else { notice.take_back(unsaved) }
}

fn read_stored() -> Stored {
  Stored {
    saved: json.try_decode<Saved>(Storage.get(:local, "flower") else "") else Saved {},
    kept: json.try_decode<Recipe>(Storage.get(:local, "kept") else ""),
  }
}

fn desk_for(pair: Pair) -> Desk {
  Desk { flower: pair.flower.follow() else Flower(:lily), kept: pair.kept.map(it => Frozen.of(it)) }
}

// Another tab's flowers take the place of both of these, even if there's a change to them that
// couldn't be saved. The history goes too, or Undo would erase what the other tab did.
fn adopt_stored() {
  known = @stored.pair()
  @stored = read_stored()
  if @stored.pair() == known { return }
  @on_desk = desk_for(@stored.pair())
  @history.clear()
}
