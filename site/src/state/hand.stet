// The pointer on the stage. One pointer works the paper at a time, and any others are ignored.
import ./folding
import ./inking
import ./pointing
import ./scene
import ./squeezing

// A place on the stage, in shares of its width and height.
pub data Spot { across: F64, down: F64 }

// The id of the pointer that's down.
var owner: Int? = none

pub var last_spot = Spot { across: 0.5, down: 0.5 }
pub var is_over_stage = false

// Where on the table the pointer is, or last was.
pub live place = scene.lens.point_at(@last_spot.across, @last_spot.down)

pub fn press(id: Int, spot: Spot, stamp: F64) {
  if is_kept_from(id) or squeezing.is_held { return }
  move(id, spot, stamp)
  @owner = id
  match scene.step {
    :fold => folding.take_hold(@place)
    :ink => {
      // Ink goes on the closed bud, so that has to be what's shown.
      scene.settle()
      inking.touch(@place, stamp)
    }
    :float => {}
  }
}

pub fn move(id: Int, spot: Spot, stamp: F64) {
  if is_kept_from(id) { return }
  @last_spot = spot
  @is_over_stage = true
  pointing.stop()
  squeezing.move_on()
  folding.pull_to(@place)
  inking.draw_to(@place, stamp)
}

fn is_kept_from(id: Int) -> Bool { @owner is some(other) and other != id }

pub fn leave() { @is_over_stage = false }

pub fn lift(id: Int, stamp: F64) {
  if @owner != id { return }
  @owner = none
  match scene.step {
    :fold => folding.let_go()
    :ink => inking.lift(stamp)
    :float => {}
  }
}

// Drops the gesture that's under way, and leaves the flower as it was.
pub fn cancel() {
  @owner = none
  folding.cancel()
  inking.cancel()
}

pub fn lose(id: Int) {
  if @owner == id { cancel() }
}

// A button that's let go in another window is never reported.
task cancel_on_leaving {
  loop {
    await Window.wait_for(["blur"])
    cancel()
  }
}
