// Squeezing the bud. The flower doesn't change until the squeeze ends.
import browser
import ../ink/squeeze_count { Count, gauge_of }
import ./inking
import ./scene
import ./work

pub type Holder = pointer(id: Int) | space

// Times are those that the browser stamps on events and frames, since a busy page is late to hear
// of a press or its end.
data Grip { holder: Holder, began: F64 }

var grip: Grip? = none

// The milliseconds for which it had been held at the latest frame.
pub var elapsed: Size = 0

// The count is still shown after a squeeze, until something else is done.
var has_just_ended = false

pub live is_held = @grip is not none

// Finding where to count is too slow to do at every frame.
live gauge = if @is_held or @has_just_ended { gauge_of(work.current) } else { none }
pub live count: Count? = @gauge?.after(@elapsed)

pub fn begin(holder: Holder, time: F64) {
  if @is_held or inking.is_drawing or work.current.wet_count == 0 { return }
  scene.settle()
  @grip = Grip { holder, began: time }
}

pub fn let_go(holder: Holder, time: F64) {
  if @grip?.holder == holder { end_at(time) }
}

// Ends any squeeze now, and keeps it.
pub fn finish() { end_at(window.performance.now()) }

fn end_at(time: F64) {
  total = @grip?.elapsed_at(time) else return
  cancel()
  work.squeeze(total)
  @has_just_ended = true
}

// Drops any squeeze, and leaves the ink as it was.
pub fn cancel() {
  @grip = none
  @elapsed = 0
  @has_just_ended = false
}

pub fn move_on() { @has_just_ended = false }

// A frame can be stamped a little before the press that it follows.
fn Grip.elapsed_at(self, time: F64) -> Size { max((time - @began).round().to_int_clamped(), 0) }

// Space is followed all over the page, since the focus may leave the button while it's down.
pub fn key_down(event: KeyEvent) {
  if event.key == " " and @grip?.holder == Holder.space { event.prevent_default() }
}

pub fn key_up(event: KeyEvent) {
  if event.key == " " { let_go(:space, event.time_stamp) }
}

task keep_time {
  run while @is_held

  loop {
    now = await Window.next_frame()
    @elapsed = @grip?.elapsed_at(now) else return

    // Another tab can take the wet ink away, and a disabled button may never be heard to lift.
    if work.current.wet_count == 0 { cancel() }
  }
}

// A tab loses the focus just before it's hidden, and what's let go elsewhere is never reported.
task finish_on_leaving {
  loop {
    await Window.wait_for(["blur", "visibilitychange"])
    finish()
  }
}
