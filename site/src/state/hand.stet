// The pointer on the stage. One pointer works the paper at a time, and any others are ignored.
import ./folding
import ./inking
import ./scene

// A place on the stage, in shares of its width and height.
pub data Spot { across: F64, down: F64 }

// The id of the pointer that's down.
var owner: Int? = none

pub fn press(id: Int, spot: Spot) {
  if @owner is some(other) and other != id { return }
  @owner = id

  // Ink goes on the closed bud, so that has to be what's shown.
  if scene.step == :ink { scene.settle() }
  at = scene.lens.point_at(spot.across, spot.down)
  match scene.step {
    :fold => folding.take_hold(at)
    :ink => inking.touch(at)
    :float => {}
  }
}

pub fn move(id: Int, spot: Spot) {
  if @owner != id { return }
  at = scene.lens.point_at(spot.across, spot.down)
  folding.pull_to(at)
  inking.draw_to(at)
}

pub fn lift(id: Int) {
  if @owner != id { return }
  @owner = none
  match scene.step {
    :fold => folding.let_go()
    :ink => inking.lift()
    :float => {}
  }
}

// Drops the gesture that's under way, and leaves the flower as it was.
pub fn cancel() {
  @owner = none
  folding.cancel()
  inking.cancel()
}

pub fn lose(id: Int) {
  if @owner == id { cancel() }
}

// A button that's let go in another window is never reported.
task cancel_on_leaving {
  loop {
    await Window.wait_for(["blur"])
    cancel()
  }
}
