// Drawing on the bud.
import ../ink/stroke { Brush, Color, Stay, Stroke, WetLine }
import ../paper/point { Point, middle }
import ./notice
import ./work

// If the page stalls while the brush moves away, there's no telling when it left. At most this
// much of such a gap counts as lingering.
const longest_gap = 250ms

pub var color = Color.indigo
pub var brush = Brush.medium

// The stroke that's being drawn.
var drawn: WetLine? = none
pub live wet: Stroke? = @drawn?.stroke()

// Where the brush has been since the last frame, and then where it is and when it got there.
var stays = List<Stay>()
var place = middle
var arrived = Clock.monotonic()

pub fn choose_color(choice: Color) { @color = choice }

pub fn choose_brush(choice: Brush) { @brush = choice }

pub fn touch(at: Point, time: MonotonicTime) {
  if work.current.dabs_left() > 0 { @drawn = WetLine(@color, @brush, at) }
  @stays = []
  @place = at
  @arrived = time
  warn_if_full()
}

pub fn draw_to(at: Point) {
  if @drawn is none { return }
  now = Clock.monotonic()
  end_stay(at, now)
  most = work.current.dabs_left()
  if edit @drawn is some(line) { line.extend_to(at, most) }

  // A stroke that has run out of ink can't follow the brush, so it mustn't go on soaking.
  if @drawn is some(line) and not line.reaches(at) { lift(now) }
}

pub fn lift(time: MonotonicTime) {
  // The brush may have only just got here, so only a rest at the tip feeds its wake.
  soak(0s, time)
  line = @drawn.take() else return
  work.draw(line.stroke())
  warn_if_full()
}

fn warn_if_full() {
  if work.current.dabs_left() <= 0 { notice.show("This flower can't hold any more ink.") }
}

pub fn cancel() { @drawn = none }

fn end_stay(next: Point, now: MonotonicTime) {
  // A lift that's heard late can be from before the last frame.
  gap = max(now - @arrived, 0s)
  time = if next.is_within(@place, @brush.radius) { gap } else { min(gap, longest_gap) }
  @stays.push(Stay { at: @place, micros: time.micros() })
  @place = next
  @arrived = now
}

fn soak(most_for_wake: Duration, now: MonotonicTime) {
  end_stay(@place, now)
  frame = replace(edit @stays, [])
  if edit @drawn is some(line) { line.linger(frame, most: most_for_wake.micros()) }
}

task linger {
  run while @drawn is not none

  loop {
    _ = await Window.next_frame()
    soak(longest_gap, Clock.monotonic())
  }
}

// The time for which a tab is hidden isn't lingering.
task skip_hidden_time {
  loop {
    await Window.wait_for(["visibilitychange"])
    @arrived = Clock.monotonic()
  }
}
