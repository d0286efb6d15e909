import ../paper/point { Point, is_within }
import ./soak { Dwell, max_dwell, wetness }

// The distance at which a stroke's dabs are laid.
pub const spacing = 8000

// A resting brush also feeds the line behind it, for this many dabs.
const wake = 12

// Ink separates as it spreads, and leaves a paler, brighter `bleed` around its `paint`.
pub table Color | label: Str | paint: Literal | bleed: Literal {
  indigo        | "Indigo"   | "#1a2c86"      | "#3f86e866"
  crimson       | "Crimson"  | "#b80f3c"      | "#ff547866"
  marigold      | "Marigold" | "#e67e00"      | "#ffc21f80"
  jade          | "Jade"     | "#0a7560"      | "#2cc7a266"
  violet        | "Violet"   | "#64209a"      | "#c552e05c"
  soot          | "Soot"     | "#1d1b22"      | "#62607850"
}

pub table Brush | label: Str | radius: Int {
  fine          | "Fine"     | 12_000
  medium        | "Medium"   | 26_000
  broad         | "Broad"    | 46_000
}

// How far ink has spread in a layer that has been wet for this long.
pub fn Brush.spread(self, wet_for: Dwell) -> Int {
  claim 0 < result <= @widest_spread()

  percent = 55 + min(wet_for, 300) / 6 + min(wet_for, 3000) / 24
  @radius * percent / 100
}

pub fn Brush.widest_spread(self) -> Int { @radius * 230 / 100 }

// A dab can stand in for a later one that's this near.
fn Brush.slack(self) -> Int { @radius / 6 }

// A dab soaks while the brush's middle is this near. It stands for the line halfway to the next
// dab, and so does any that it stands in for.
fn Brush.reach(self) -> Int {
  claim @radius <= result <= 100_000

  @radius + spacing / 2 + @slack()
}

// Paint goes just 60% of the way to a blot's edge, so it takes a wide margin to hide that too.
fn Brush.hides(self, wetter: Dab, drier: Dab) -> Bool {
  claim if result { covers(self, wetter, drier) }

  drier.at.is_within(wetter.at, @slack())
    and @spread(wetter.dwell) >= @spread(drier.dwell) + 3 * @slack()
}

// Whether one dab has soaked for as long as another, and its blot holds the other's at every depth.
spec fn covers(brush: Brush, wetter: Dab, drier: Dab) -> Bool {
  wetter.dwell >= drier.dwell
    and is_within(drier.at.place(), wetter.at.place(), brush.slack())
    and every depth: Size {
      if wetness(drier.dwell, depth) is some(brief) {
        wetness(wetter.dwell, depth) is some(long)
          and brush.spread(long) >= brush.spread(brief) + brush.slack()
      }
    }
}

// A lower layer is never the wetter, so its blot can't reach past the one that fed it.
pub proof fn a_drier_blot_is_no_wider(brush: Brush, drier: Dwell, wetter: Dwell) {
  require drier <= wetter

  claim brush.spread(drier) <= brush.spread(wetter)
}

// A place where the brush touched the bud.
pub data Dab { at: Point, dwell: Dwell = 0 }

// The brush's middle stayed here for this long.
pub data Stay { at: Point, time: Dwell }

pub data Stroke { color: Color, brush: Brush, dabs: List<Dab> } where dabs.size > 0

pub fn Stroke.new(color: Color, brush: Brush, at: Point) -> Stroke {
  Stroke { color, brush, dabs: [Dab { at }] }
}

pub fn Stroke.tip(self) -> Dab { @dabs[@dabs.size - 1] }

// Whether a point is too near the tip to need another dab.
pub fn Stroke.reaches(self, point: Point) -> Bool { @tip().at.distance_to(point) < F64(spacing) }

// Whether this dab has had time to get down to a depth, and to spread out there as far as a point.
pub spec fn soaks(line: Stroke, dab: Int, depth: Size, point: Point) -> Bool {
  line.dabs.get(dab) is some(source)
    and wetness(source.dwell, depth) is some(wet_for)
    and is_within(point.place(), source.at.place(), line.brush.spread(wet_for))
}

// Whether any pass of the stroke has got down to a depth at this point.
pub fn Stroke.has_soaked(self, at: Point, depth: Size) -> Bool {
  claim result == any dab in 0..@dabs.size { soaks(self, dab, depth, at) }

  @dabs.any(
    dab => wetness(dab.dwell, depth) is some(wet_for)
      and at.is_within(dab.at, @brush.spread(wet_for))
  )
}

// Lays dabs toward a point, until the stroke has as many as `most`.
pub fn Stroke.extend_to(edit self, point: Point, most: Int) {
  while @dabs.size < most and not @reaches(point) {
    from = @tip().at
    @dabs.push(Dab { at: from.toward(point, F64(spacing) / from.distance_to(point)) })
    if @dabs.size > wake { @drop_if_hidden(@dabs.size - 1 - wake) }
  }
}

// Rubbing would soon pile up thousands of dabs. So one that has left the wake is dropped if it lies
// under an earlier one, which soaks in its place from then on.
fn Stroke.drop_if_hidden(edit self, index: Size) {
  require index < @dabs.size
  claim every dab in old @dabs {
    @dabs.has(dab) or any other in @dabs { covers(@brush, other, dab) }
  }

  if @dabs[..index].any(earlier => @brush.hides(earlier, @dabs[index])) { _ = @dabs.remove(index) }
}

// Soaks the line while the brush made these stays. Up to `most` of that time also feeds the wake.
pub fn Stroke.linger(edit self, stays: [Stay], most: Dwell = max_dwell) {
  spec elapsed = stays.sum(stay => stay.time)
  spec fed = min(elapsed, most)
  claim @brush == old @brush and @dabs.size == old @dabs.size

  // No dab moves or dries. Each gets all the time that the brush was over it, whichever pass drew
  // it, and those in the wake get at least their share.
  claim every index, dab in @dabs {
    before = (old @dabs)[index]
    behind = @dabs.size - 1 - index
    dab.at == before.at
      and dab.dwell >= before.dwell
      and dab.dwell >= min(before.dwell + time_within(stays, dab.at, @brush.reach()), max_dwell)
      and dab.dwell >= min(before.dwell + fed * max(wake - behind, 0) / wake, max_dwell)
  }

  // No time is counted twice, and only the wake is fed from afar.
  claim every index, dab in @dabs {
    gain = dab.dwell - (old @dabs)[index].dwell
    gain <= elapsed
      and (index >= @dabs.size - wake or gain <= time_within(stays, dab.at, @brush.reach()))
  }

  wake_time = min(stays.sum(stay => stay.time), most)
  @dabs = List.filled_by(@dabs.size, index => {
    dab = @dabs[index]
    share = wake_share(wake_time, @dabs.size - 1 - index)
    over = time_within(stays, dab.at, @brush.reach())
    Dab { ..dab, dwell: min(dab.dwell + max(share, over), max_dwell) }
  })
}

fn wake_share(time: Dwell, behind: Size) -> Dwell {
  claim result <= time and if behind >= wake { result == 0 }

  time * max(wake - behind, 0) / wake
}

fn time_within(stays: [Stay], spot: Point, distance: Int) -> Int {
  claim result
    == stays.filter(stay => is_within(stay.at.place(), spot.place(), distance)).sum(it => it.time)
  claim 0 <= result <= stays.sum(stay => stay.time)

  stays.filter(stay => stay.at.is_within(spot, distance)).sum(stay => stay.time)
}
