// A fold's swing is measured from 0, which is open flat, to this, which is closed.
pub const full_swing = 1000

pub type Swing = Int where 0 <= it < full_swing

// How far open a flower is. Its first `closed` folds are shut, the next one has swung this far
// toward shut, and the rest are open.
pub data Bloom { closed: Size = 0, swing: Swing = 0 }

// `fold` is a position in the order that the folds were made.
pub fn Bloom.swing_of(self, fold: Size) -> Int {
  if fold < @closed { full_swing } else if fold == @closed { @swing } else { 0 }
}

pub fn Bloom.rests_at(self, closed: Size) -> Bool { @closed == closed and @swing == 0 }

// Moves toward having `goal` folds closed. However large the step, it moves only one fold.
pub fn Bloom.step_toward(edit self, goal: Size, step: Size) {
  // A fold moves only while all that were made after it are open, and all before it are shut.
  claim every fold: Size {
    if @swing_of(fold) != (old self).swing_of(fold) {
      is_next_to_move(fold, old self) and is_next_to_move(fold, self)
    }
  }

  // The flower never sticks, and never passes its goal.
  claim if (old self).rests_at(goal) { self == old self }
  claim if step > 0 and travel(old self, goal) > 0 {
    0 <= travel(self, goal) < travel(old self, goal)
  }

  claim if step > 0 and travel(old self, goal) < 0 {
    travel(old self, goal) < travel(self, goal) <= 0
  }

  if step == 0 or @rests_at(goal) { return }
  if @closed < goal { @close_by(step) } else { @open_by(step) }
}

fn Bloom.close_by(edit self, step: Size) {
  if @swing + step < full_swing { @swing += step } else { self = Bloom { closed: @closed + 1 } }
}

fn Bloom.open_by(edit self, step: Size) {
  if @swing > 0 {
    @swing = max(@swing - step, 0)
  } else {
    self = Bloom { closed: @closed - 1, swing: max(full_swing - step, 0) }
  }
}

spec fn is_next_to_move(fold: Size, state: Bloom) -> Bool {
  every other: Size {
    (if other > fold { state.swing_of(other) == 0 })
      and (if other < fold { state.swing_of(other) == full_swing })
  }
}

spec fn travel(state: Bloom, goal: Size) -> Int { (goal - state.closed) * full_swing - state.swing }

test "even a long step finishes one fold before it starts the next" {
  var state = Bloom { closed: 2 }, seen = List<(Int, Int)>()
  while not state.rests_at(0) {
    state.step_toward(0, 700)
    seen.push((state.swing_of(0), state.swing_of(1)))
  }

  expect seen == [(1000, 300), (1000, 0), (300, 0), (0, 0)]
}
