// Folding by hand.
import ../paper/aim { fold_for_drag, fold_for_tap }
import ../paper/bloom { Bloom }
import ../paper/flap { Fold }
import ../paper/paper { Paper, Refusal }
import ../paper/point { Point }
import ./notice
import ./scene
import ./work

// These lengths are shares of the camera's reach. A shorter drag is a tap, or a change of mind.
const shortest_drag = 0.05
const full_lift = 0.25

// A flap that's held hovers a little above the stack.
const held_swing = 800

pub data Drag { from: Point, to: Point, has_strayed: Bool = false }

// The paper as it would be if the drag ended now.
pub data Trial { sheet: Paper, state: Bloom }

pub var drag: Drag? = none

pub live aimed: Fold? = if @drag is some(now) and length_of(now) >= shortest_drag {
  fold_for_drag(work.current.paper, now.from, now.to)
} else {
  none
}

pub live trial = trial_of_drag()

fn length_of(pull: Drag) -> F64 { pull.from.distance_to(pull.to) / scene.lens.reach }

fn trial_of_drag() -> Trial? {
  if work.current.has_ink() { return none }
  sheet = work.current.paper.folded(try @aimed) catch _ { return none }
  swing = (length_of(try @drag) / full_lift * F64(held_swing)).to_int_clamped(1, held_swing)
  Trial { sheet, state: Bloom { closed: work.current.paper.folds.size, swing } }
}

pub fn take_hold(at: Point) { @drag = Drag { from: at, to: at } }

pub fn pull_to(at: Point) {
  before = @drag else return
  moved = Drag { ..before, to: at }
  @drag = Drag { ..moved, has_strayed: before.has_strayed or length_of(moved) >= shortest_drag }
}

pub fn let_go() {
  (fold, state) = (@aimed, @trial?.state)
  ended = @drag.take() else return
  if ended.has_strayed {
    if fold is some(pulled) and make(pulled) and state is some(aloft) { scene.carry_on_from(aloft) }
  } else if fold_for_tap(work.current.paper, ended.from) is some(tuck) {
    _ = make(tuck)
  }
}

pub fn cancel() { @drag = none }

table reason_for(refusal: Refusal) -> Str {
  :nothing_lifted => "That crease doesn't lift any paper."
  :nothing_left   => "Some of the flower's heart has to stay on the table."
  :too_thick      => "The paper is too thick to take that fold."
  :inked          => "The ink has set these folds. Wash it off to fold again."
}

// Makes a fold, or says why it can't be made.
fn make(fold: Fold) -> Bool {
  work.fold(fold) catch refusal {
    notice.show(reason_for(refusal))
    return false
  }

  true
}

pub fn tuck_the_rest() {
  for petal in work.current.paper.open_petals() {
    if work.current.paper.tuck(petal) is some(fold) and not make(fold) { return }
  }
}
