// What the stage shows. The flower and the camera each have a goal, and move toward it every frame.
import ../drawing/camera { Camera, whole_flower }
import ../paper/bloom { Bloom, full_swing }
import ./work

// `pace` is how many milliseconds a fold takes to swing.
pub table Step | label: Str | pace: Int {
  fold         | "Fold"     | 420
  ink          | "Ink"      | 130
}

pub var step = Step.fold

var progress = Bloom {}
pub var lens = whole_flower

live fold_count = work.current.paper.folds.size

// Undo can take away a fold that was closed.
pub live shown = if @progress.closed >= @fold_count {
  Bloom { closed: @fold_count }
} else {
  @progress
}

live lens_goal = if @step == :ink {
  Camera.close_on(work.current.paper, 0.88)
} else if work.current.paper.flat_petals().is_empty() {
  Camera.close_on(work.current.paper, 0.62)
} else {
  whole_flower
}

live is_moving = not @progress.rests_at(@fold_count) or @lens != @lens_goal

pub fn go_to(next: Step) { @step = next }

// Skips the rest of any movement.
pub fn settle() {
  @progress = Bloom { closed: @fold_count }
  @lens = @lens_goal
}

// A flap that's let go falls from where it was held.
pub fn carry_on_from(state: Bloom) { @progress = state }

task animate {
  run while @is_moving

  var last_frame = await Window.next_frame()
  loop {
    now = await Window.next_frame()
    advance((now - last_frame).to_int_clamped(0, 500))
    last_frame = now
  }
}

fn advance(milliseconds: Size) {
  @progress = @shown
  @progress.step_toward(@fold_count, milliseconds * full_swing / @step.pace)
  if @progress.rests_at(@fold_count) { @lens = @lens.glided_toward(@lens_goal, milliseconds) }
}
