// What the stage shows. The flower and the camera each have a goal, and move toward it every frame.
import page
import ../drawing/camera { Camera, Cover, whole_flower }
import ../paper/bloom { Bloom, full_swing }
import ../paper/pose { bounds_of, outlines_of, pose_of }
import ./folding
import ./notice
import ./work

// `pace` is how many milliseconds a fold takes to close.
pub table Step | label: Str | pace: Int {
  fold         | "Fold"     | 380
  ink          | "Ink"      | 130
  float        | "Float"    | 600
}

// Floating paper opens in its own time.
const opening_pace = 1250

pub var step: Step = if work.current.has_ink() { :ink } else { :fold }
var progress = Bloom { closed: work.current.paper.folds.size }

// A flap swings in whole steps, and a short frame may earn it only part of one.
var spare_swing = 0.0

// How many folds are to stay closed on the pond.
var kept_closed: Size = 0

pub live fold_count = work.current.paper.folds.size
pub live goal: Size = if @step == :float { min(@kept_closed, @fold_count) } else { @fold_count }

// Undo can take away a fold that was closed.
pub live shown = if @progress.closed >= @fold_count {
  Bloom { closed: @fold_count }
} else {
  @progress
}

live is_a_bud = work.current.paper.open_petals().is_empty()

// The box around the paper, for each number of folds that can be closed.
live extents = List.filled_by(
  @fold_count + 1,
  closed => bounds_of(work.current.paper, pose_of(work.current.paper, closed)),
)

pub var lens = whole_flower.widened_for(@extents[@fold_count])

// Where Undo and Redo lie on the stage, which depends on the window.
var buttons: Cover? = none

live at_goal = outlines_of(work.current.paper, pose_of(work.current.paper, @goal))
live lens_goal = if @buttons is some(cover) { @framed.clear_of(cover, @at_goal) } else { @framed }

live framed = if @step == :ink {
  Camera.close_on(work.current.paper, 0.88)
} else if @is_a_bud and @goal == @fold_count {
  Camera.close_on(work.current.paper, 0.62)
} else {
  wide_view()
}

live is_moving = not @progress.rests_at(@goal) or @lens != @lens_goal

// Shows the flat flower, and wherever else the paper lies from now until it reaches its goal.
fn wide_view() -> Camera {
  begun = @shown.closed + (if @shown.swing > 0 { 1 } else { 0 })
  var ground = @extents[@goal]
  for closed in min(@shown.closed, @goal)..=max(begun, @goal) {
    ground = ground.joined(@extents[closed])
  }

  whole_flower.widened_for(ground)
}

// A flower goes on the pond closed, so that every fold is seen to open.
pub fn go_to(next: Step) {
  if next == :float and @step != :float {
    @progress = Bloom { closed: @fold_count }
    @kept_closed = 0
  }

  if next != @step { notice.clear() }
  @step = next

  // On a phone, the button that was pressed may be far below the stage.
  Window.scroll_into_view("stage")
}

pub fn keep_closed(folds: Size) { @kept_closed = folds }

// Skips the rest of any movement.
pub fn settle() {
  @progress = Bloom { closed: @goal }
  @lens = @lens_goal
}

// A flap that's let go falls from where it was held.
pub fn carry_on_from(state: Bloom) { @progress = state }

task watch_buttons {
  await page.watch_rect("#stage", _ => @buttons = measure_buttons())
}

fn measure_buttons() -> Cover? {
  (stage, box) = (try page.rect("#stage"), try page.rect(".history"))
  if not box.overlaps(stage) { return none }
  Cover {
    left: (box.x - stage.x) / stage.width,
    top: (box.y - stage.y) / stage.height,
    right: (box.x + box.width - stage.x) / stage.width,
    bottom: (box.y + box.height - stage.y) / stage.height,
  }
}

task animate {
  run while @is_moving

  var last_frame = await Window.next_frame()
  loop {
    now = await Window.next_frame()
    advance((now - last_frame).clamp(0.0, 500.0))
    last_frame = now
  }
}

// The camera backs away before the paper moves, and only comes close once that's still. It waits
// during a drag, or the paper would slide under the pointer. A flap in the air waits for nothing.
fn advance(milliseconds: F64) {
  @progress = @shown
  is_too_close = @lens.reach < @lens_goal.reach
  if (is_too_close or @progress.rests_at(@goal)) and folding.drag is none {
    @lens = @lens.glided_toward(@lens_goal, milliseconds)
  }

  was_in_the_air = @progress.swing > 0
  if not is_too_close or was_in_the_air {
    pace = if @progress.closed < @goal { @step.pace } else { opening_pace }
    swing = @spare_swing + milliseconds * F64(full_swing) / F64(pace)
    @progress.step_toward(@goal, swing.floor().to_int_clamped())
    @spare_swing = swing - swing.floor()
  }

  // The next flap lifts as the last one lands, since a frame between would paint all the ink again.
  if was_in_the_air and @progress.swing == 0 and not is_too_close {
    @progress.step_toward(@goal, 1)
  }
}
