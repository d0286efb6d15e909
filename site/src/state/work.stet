// The flower that's being made, and its history. Every change is saved in the browser.
import storage
import extra/undo
import ../flower { Flower }
import ../ink/stroke { Stroke }
import ../paper/flap { Fold }
import ../recipe { Recipe }

live saved = storage.slot("flower", Recipe {}, on.outside_change: adopt_saved())

pub var current = saved_flower()
var history = undo.History<Flower>.new(max_steps: 200)

pub live can_undo = @history.can_undo()
pub live can_redo = @history.can_redo()

pub fn replace_with(other: Flower) {
  @history.change(edit @current, it => it = other)
  save()
}

pub fn fold(next: Fold) {
  @history.change(edit @current, it => it.fold(next))
  save()
}

pub fn draw(line: Stroke) {
  @history.change(edit @current, it => it.draw(line))
  save()
}

pub fn wash() {
  @history.change(edit @current, it => it.wash())
  save()
}

pub fn go_back() {
  if @history.undo(edit @current) { save() }
}

pub fn go_forward() {
  if @history.redo(edit @current) { save() }
}

fn save() { @saved.set(Recipe.for_flower(@current)) }

fn saved_flower() -> Flower { @saved.value.follow() else Flower(:lily) }

// The history goes, or Undo would erase what the other tab did.
fn adopt_saved() {
  @current = saved_flower()
  @history.clear()
}
