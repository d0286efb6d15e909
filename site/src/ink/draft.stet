// Drawing a stroke. All of this lasts for one gesture, and only the Stroke that it gives is saved.
import ../paper/point { Point, is_within }
import ./brush { Brush }
import ./color { Color }
import ./soak { max_dwell, time_soaked }
import ./stroke { Dab, Stroke, spacing }

// A resting brush also feeds the line behind it, for this many dabs.
const wake = 12

// A line that's being drawn counts its time in ticks. They're so fine that each dab's share of a
// microsecond is whole, so nothing is rounded off however many moves there are.
const microsecond = wake
const millisecond = 1000 * microsecond
const max_ticks = max_dwell * millisecond

type Ticks = Int where 0 <= it <= max_ticks

// A dab can stand in for a later one that's this near.
fn slack_of(brush: Brush) -> Int { brush.radius / 6 }

// A dab soaks while the brush's middle is this near. It stands for the line halfway to the next
// dab, and so does any that it stands in for.
fn soaking_range(brush: Brush) -> Int {
  claim brush.radius <= result <= 100_000

  brush.radius + spacing / 2 + slack_of(brush)
}

// Paint goes just 60% of the way to a blot's edge, so it takes a wide margin to hide that too.
fn hides(brush: Brush, longer: Dab, shorter: Dab) -> Bool {
  claim if result { covers(brush, longer, shorter) }

  shorter.at.is_within(longer.at, slack_of(brush))
    and brush.spread(longer.dwell) >= brush.spread(shorter.dwell) + 3 * slack_of(brush)
}

// Whether one dab has soaked for as long as another, and its blot holds the other's at every depth.
spec fn covers(brush: Brush, longer: Dab, shorter: Dab) -> Bool {
  longer.dwell >= shorter.dwell
    and is_within(shorter.at.place(), longer.at.place(), slack_of(brush))
    and every depth: Size {
      if time_soaked(shorter.dwell, depth) is some(brief) {
        time_soaked(longer.dwell, depth) is some(long)
          and brush.spread(long) >= brush.spread(brief) + slack_of(brush)
      }
    }
}

data DraftDab { at: Point, ticks: Ticks = 0 }

fn DraftDab.rounded(self) -> Dab { Dab { at: @at, dwell: @ticks / millisecond } }

// A stroke that's still being drawn.
pub type DraftLine { color: Color, brush: Brush, dabs: List<DraftDab> } where dabs.size > 0

pub fn DraftLine.new(color: Color, brush: Brush, at: Point) -> DraftLine {
  DraftLine { color, brush, dabs: [DraftDab { at }] }
}

// The stroke so far.
pub fn DraftLine.stroke(self) -> Stroke {
  claim result.color == @color and result.brush == @brush and result.dabs.size == @dabs.size

  // However long the line took, each dab is short by less than a millisecond.
  claim every index, dab in result.dabs {
    dab.at == @dabs[index].at and 0 <= @dabs[index].ticks - dab.dwell * millisecond < millisecond
  }

  Stroke { color: @color, brush: @brush, dabs: @dabs.map(dab => dab.rounded()) }
}

fn DraftLine.tip(self) -> Point { @dabs[@dabs.size - 1].at }

// Whether a point is too near the tip to need another dab.
pub fn DraftLine.reaches(self, point: Point) -> Bool { @tip().distance_to(point) < F64(spacing) }

// Lays dabs toward a point, until the line has as many as `most`.
pub fn DraftLine.extend_to(edit self, point: Point, most: Int) {
  while @dabs.size < most and not @reaches(point) {
    from = @tip()
    @dabs.push(DraftDab { at: from.toward(point, F64(spacing) / from.distance_to(point)) })
    if @dabs.size > wake { @drop_if_hidden(@dabs.size - 1 - wake) }
  }
}

// Rubbing would soon pile up thousands of dabs. So one that has left the wake is dropped if it lies
// under an earlier one, which soaks in its place from then on.
fn DraftLine.drop_if_hidden(edit self, index: Size) {
  require index < @dabs.size
  claim every dab in old @dabs {
    @dabs.has(dab) or any other in @dabs { covers(@brush, other.rounded(), dab.rounded()) }
  }

  later = @dabs[index].rounded()
  if @dabs[..index].any(earlier => hides(@brush, earlier.rounded(), later)) {
    _ = @dabs.remove(index)
  }
}

// Soaks the line while the brush's middle stays at a place for this many microseconds.
pub fn DraftLine.linger(edit self, at: Point, micros: Size) {
  claim @color == old @color and @brush == old @brush and @dabs.size == old @dabs.size

  // No dab moves. Each gets all the time if the brush is over it, whichever pass drew it, or else
  // its exact share of the wake. That's in proportion to the time, however a rest is divided up.
  claim every index, dab in @dabs {
    before = (old @dabs)[index]
    is_under = is_within(at.place(), dab.at.place(), soaking_range(@brush))
    rate = if is_under { microsecond } else { max(wake - (@dabs.size - 1 - index), 0) }
    dab.at == before.at and dab.ticks == min(before.ticks + micros * rate, max_ticks)
  }

  // No time is lost, none is counted twice, and only the wake is fed from afar.
  claim every index, dab in @dabs {
    gain = dab.ticks - (old @dabs)[index].ticks
    0 <= gain <= micros * microsecond
      and (gain == 0 or index >= @dabs.size - wake or at.is_within(dab.at, soaking_range(@brush)))
  }

  (reach, last) = (soaking_range(@brush), @dabs.size - 1)
  for index in 0..=last {
    rate = if at.is_within(@dabs[index].at, reach) { microsecond } else { wake - (last - index) }
    if rate > 0 {
      @dabs[index].ticks = min(@dabs[index].ticks + micros * rate, max_ticks)
    }
  }
}

// A brush that's down, and its line as of the latest move. Times are microseconds, and say when the
// hand did something. So a stroke is the same however late the page hears of it.
pub type HeldBrush {
  line: DraftLine,
  place: Point,
  pub readonly pressed: Int,
  pub readonly moved: Int,
}
  // No dab has soaked for longer than the brush has been down.
  claim @pressed <= @moved
  claim every dab in @line.dabs { dab.ticks <= (@moved - @pressed) * microsecond }

pub fn HeldBrush.new(color: Color, brush: Brush, at: Point, time: Int) -> HeldBrush {
  claim result.pressed == time and result.moved == time and result.place == at

  HeldBrush { line: DraftLine(color, brush, at), place: at, pressed: time, moved: time }
}

// The brush stayed where it was until this time, and then went to a point. The line follows it
// until it has as many dabs as `most`.
pub fn HeldBrush.move_to(edit self, point: Point, time: Int, most: Int) {
  claim @pressed == old @pressed and @moved == max(old @moved, time) and @place == point

  @rest_until(time)
  @line.extend_to(point, most)
  @place = point
}

pub fn HeldBrush.is_out_of_ink(self) -> Bool { not @line.reaches(@place) }

// The stroke if the brush lifts at this time.
pub fn HeldBrush.stroke_at(self, time: Int) -> Stroke {
  claim every dab in result.dabs { 1000 * dab.dwell <= max(time, @moved) - @pressed }

  // None of the last rest is lost, however long it was.
  claim result.dabs.size == @line.dabs.size
  claim every index, dab in result.dabs {
    if @place.is_within(dab.at, @line.brush.radius) {
      dab.dwell >= min(@line.dabs[index].rounded().dwell + (time - @moved) / 1000, max_dwell)
    }
  }

  var lifted = self
  lifted.rest_until(time)
  lifted.line.stroke()
}

fn HeldBrush.rest_until(edit self, time: Int) {
  if time <= @moved { return }
  @line.linger(@place, time - @moved)
  @moved = time
}
