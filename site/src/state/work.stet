// The flower that's being made, the one that's kept, and Undo. Every change is saved.
import extra/undo
import ../desk { Desk }
import ../flower { Flower, PackedFlower }
import ../ink/stroke { Stroke }
import ../paper/flap { Fold }
import ../recipe { Recipe }
import ./browser_store { saved_flowers }

data UndoStep { flower: PackedFlower, kept: Frozen<Recipe>? }

live saved = saved_flowers(on.outside_change: start_from_saved())

var on_desk = Desk.for_pair(@saved.pair())
var history = undo.History<UndoStep>.new(max_steps: 200)

pub live current = @on_desk.flower
pub live can_bring_back = @on_desk.kept is not none
pub live can_undo = @history.can_undo()
pub live can_redo = @history.can_redo()

pub fn replace_with(other: Flower) { change(it => it.replace_with(other)) }

pub fn bring_back() { change(it => it.bring_back()) }

pub fn fold(next: Fold) { change(it => it.flower.fold(next)) }

pub fn draw(line: Stroke) { change(it => it.flower.draw(line)) }

// It's a step of Undo even if the ink had already soaked for as long as it can.
pub fn squeeze(time: Size) {
  change(it => it.flower.squeeze(time), is_always_a_step: true)
}

pub fn dry() { change(it => it.flower.dry()) }

pub fn keep_heart_clean(is_on: Bool) { change(it => it.flower.keep_heart_clean(is_on)) }

pub fn wash() { change(it => it.flower.wash()) }

fn change<E>(make_change: fn(edit Desk) fails E, is_always_a_step: Bool = false) fails E {
  var after = @on_desk
  make_change(edit after)
  if is_always_a_step or after != @on_desk {
    @history.record(step_for(@on_desk))
    @on_desk = after
  }

  @saved.save(@on_desk.pair())
}

pub fn go_back() {
  var step = step_for(@on_desk)
  if @history.undo(edit step) { restore(step) }
}

pub fn go_forward() {
  var step = step_for(@on_desk)
  if @history.redo(edit step) { restore(step) }
}

fn step_for(now: Desk) -> UndoStep { UndoStep { flower: now.flower.packed(), kept: now.kept } }

fn restore(step: UndoStep) {
  @on_desk = Desk { flower: step.flower.unpacked(@current), kept: step.kept }
  @saved.save(@on_desk.pair())
}

// Another tab's flowers take the place of both of these, even if there's a change to them that
// couldn't be saved. The history goes too, or Undo would erase what the other tab did.
fn start_from_saved() {
  @on_desk = Desk.for_pair(@saved.pair())
  @history.clear()
}
