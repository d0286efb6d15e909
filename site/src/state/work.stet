// The flower that's being made, and its history.
import extra/undo
import ../flower { Flower }
import ../ink/stroke { Stroke }
import ../paper/flap { Fold }
import ../paper/species { Species }

pub var current = Flower(:lily)
var history = undo.History<Flower>.new(max_steps: 200)

pub live can_undo = @history.can_undo()
pub live can_redo = @history.can_redo()

pub fn start(kind: Species) { @history.change(edit @current, it => it = Flower(kind)) }

pub fn fold(next: Fold) { @history.change(edit @current, it => it.fold(next)) }

pub fn draw(line: Stroke) { @history.change(edit @current, it => it.draw(line)) }

pub fn wash() { @history.change(edit @current, it => it.wash()) }

pub fn go_back() { @history.undo(edit @current) }

pub fn go_forward() { @history.redo(edit @current) }
