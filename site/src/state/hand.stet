// The pointer on the stage. One pointer works the paper at a time, and any others are ignored.
import ../paper/point { Point }
import ./folding

// The id of the pointer that's down.
var owner: Int? = none

pub fn press(id: Int, at: Point) {
  if @owner is some(other) and other != id { return }
  @owner = id
  folding.take_hold(at)
}

pub fn move(id: Int, at: Point) {
  if @owner == id { folding.pull_to(at) }
}

pub fn lift(id: Int) {
  if @owner != id { return }
  @owner = none
  folding.let_go()
}

// Drops the gesture that's under way, and leaves the flower as it was.
pub fn cancel() {
  @owner = none
  folding.cancel()
}

pub fn lose(id: Int) {
  if @owner == id { cancel() }
}

// A button that's let go in another window is never reported.
task cancel_on_leaving {
  loop {
    await Window.wait_for(["blur"])
    cancel()
  }
}
