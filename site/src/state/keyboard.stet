// The keyboard as a pointer: the arrows move it over the stage, and Space holds it down.
import ./hand { Spot }

// No real pointer has this id.
const id = -2

// How far one press of an arrow moves it, as a share of the stage.
const stride = 0.02

pub fn key_down(event: KeyEvent) {
  match event.key {
    "ArrowLeft" => nudge(-stride, 0.0, event.time_stamp)
    "ArrowRight" => nudge(stride, 0.0, event.time_stamp)
    "ArrowUp" => nudge(0.0, -stride, event.time_stamp)
    "ArrowDown" => nudge(0.0, stride, event.time_stamp)
    " " => if not event.repeat { hand.press(id, hand.last_spot, event.time_stamp) }
    else => return
  }

  event.prevent_default()
}

pub fn key_up(event: KeyEvent) {
  if event.key == " " { hand.lift(id, event.time_stamp) }
}

pub fn lose_focus() {
  hand.lose(id)
  hand.leave()
}

fn nudge(across: F64, down: F64, stamp: F64) {
  from = hand.last_spot
  to = Spot {
    across: (from.across + across).clamp(0.0, 1.0),
    down: (from.down + down).clamp(0.0, 1.0),
  }

  hand.move(id, to, stamp)
}
