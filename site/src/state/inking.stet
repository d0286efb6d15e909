// Drawing on the bud. It goes by the times that the browser stamps on events and frames, since a
// busy page is late to hear of them.
import browser
import ../ink/brush { Brush }
import ../ink/color { Color }
import ../ink/draft { HeldBrush }
import ../ink/stroke { Stroke }
import ../paper/point { Point }
import ./notice
import ./work

pub var color = Color.indigo
pub var brush = Brush.medium

var held_brush: HeldBrush? = none

// The time of the latest frame. The brush may have moved or lifted before it without the page
// having heard, so the soaking up to then is only shown, and never kept.
var shown_until = 0

// The time for which the tab was hidden isn't lingering, so the brush's clock leaves it out.
var hidden_for = 0

pub live is_drawing = @held_brush is not none

// The stroke that's being drawn.
pub live draft: Stroke? = @held_brush?.stroke_at(@shown_until)

pub fn choose_color(choice: Color) { @color = choice }

pub fn choose_brush(choice: Brush) { @brush = choice }

pub fn touch(at: Point, stamp: F64) {
  @shown_until = time_of(stamp)
  if work.current.dabs_left() > 0 { @held_brush = HeldBrush(@color, @brush, at, time_of(stamp)) }
  warn_if_full()
}

pub fn draw_to(at: Point, stamp: F64) {
  if not @is_drawing { return }
  (time, most) = (time_of(stamp), work.current.dabs_left())
  if edit @held_brush is some(down) { down.move_to(at, time, most) }

  // A stroke that has run out of ink can't follow the brush, so it mustn't go on soaking.
  if @held_brush is some(down) and down.is_out_of_ink() { lift(stamp) }
}

pub fn lift(stamp: F64) {
  down = @held_brush.take() else return
  work.draw(down.stroke_at(time_of(stamp)))
  warn_if_full()
}

fn warn_if_full() {
  if work.current.dabs_left() <= 0 { notice.show("This flower can't hold any more ink.") }
}

pub fn cancel() { @held_brush = none }

// The brush's clock counts microseconds.
fn time_of(stamp: F64) -> Int { (1000.0 * stamp).round().to_int_clamped() - @hidden_for }

task show_lingering {
  run while @is_drawing

  loop {
    stamp = await Window.next_frame()
    @shown_until = time_of(stamp)
  }
}

task skip_hidden_time {
  loop {
    await Window.wait_for(["visibilitychange"])
    moved = @held_brush?.moved else continue
    @hidden_for += time_of(window.performance.now()) - max(@shown_until, moved)
  }
}
