// Drawing on the bud.
import widgets/toasts
import ../ink/stroke { Brush, Color, Stroke }
import ../paper/point { Point }
import ./work

pub var color = Color.indigo
pub var brush = Brush.medium

// The stroke that's being drawn.
pub var wet: Stroke? = none

pub fn choose_color(choice: Color) { @color = choice }

pub fn choose_brush(choice: Brush) { @brush = choice }

pub fn touch(at: Point) {
  if work.current.dabs_left() > 0 { @wet = Stroke(@color, @brush, at) }
  warn_if_full()
}

pub fn draw_to(at: Point) {
  most = work.current.dabs_left()
  if edit @wet is some(line) { line.extend_to(at, most) }

  // A stroke that has run out of ink can't follow the brush, so it mustn't go on soaking.
  if @wet is some(line) and not line.reaches(at) { lift() }
}

pub fn lift() {
  line = @wet.take() else return
  work.draw(line)
  warn_if_full()
}

fn warn_if_full() {
  if work.current.dabs_left() <= 0 { toasts.show("This flower can't hold any more ink.") }
}

pub fn cancel() { @wet = none }

task linger {
  run while @wet is not none

  var last_frame = (await Window.next_frame()).round()
  loop {
    now = (await Window.next_frame()).round()

    // A hidden tab gets no frames, and that gap isn't lingering.
    if edit @wet is some(line) { line.linger((now - last_frame).to_int_clamped(0, 250)) }
    last_frame = now
  }
}
