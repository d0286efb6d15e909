import ../paper/point { Point }
import ./soak { Dwell, max_dwell }

// The distance between a stroke's dabs.
pub const spacing = 8000

// A resting brush also feeds the line behind it, for this many dabs.
const wake = 12

// Ink separates as it spreads, and leaves a paler, brighter `bleed` around its `paint`.
pub table Color | label: Str | paint: Literal | bleed: Literal {
  indigo        | "Indigo"   | "#1a2c86"      | "#3f86e866"
  crimson       | "Crimson"  | "#b80f3c"      | "#ff547866"
  marigold      | "Marigold" | "#e67e00"      | "#ffc21f80"
  jade          | "Jade"     | "#0a7560"      | "#2cc7a266"
  violet        | "Violet"   | "#64209a"      | "#c552e05c"
  soot          | "Soot"     | "#1d1b22"      | "#62607850"
}

pub table Brush | label: Str | radius: Int {
  fine          | "Fine"     | 12_000
  medium        | "Medium"   | 26_000
  broad         | "Broad"    | 46_000
}

// How far ink has spread in a layer that has been wet for this long.
pub fn Brush.spread(self, wet_for: Dwell) -> Int {
  claim 0 < result <= @widest_spread()

  percent = 55 + min(wet_for, 300) / 6 + min(wet_for, 3000) / 24
  @radius * percent / 100
}

pub fn Brush.widest_spread(self) -> Int { @radius * 230 / 100 }

// A lower layer is never the wetter, so its blot can't reach past the one that fed it.
pub proof fn a_drier_blot_is_no_wider(brush: Brush, drier: Dwell, wetter: Dwell) {
  require drier <= wetter

  claim brush.spread(drier) <= brush.spread(wetter)
}

// A place where the brush touched the bud.
pub data Dab { at: Point, dwell: Dwell = 0 }

pub data Stroke { color: Color, brush: Brush, dabs: List<Dab> } where dabs.size > 0

pub fn Stroke.new(color: Color, brush: Brush, at: Point) -> Stroke {
  Stroke { color, brush, dabs: [Dab { at }] }
}

pub fn Stroke.tip(self) -> Dab { @dabs[@dabs.size - 1] }

// Whether a point is too near the tip to need another dab.
pub fn Stroke.reaches(self, point: Point) -> Bool { @tip().at.distance_to(point) < F64(spacing) }

// Lays dabs toward a point, until the stroke has as many as `most`.
pub fn Stroke.extend_to(edit self, point: Point, most: Int) {
  while @dabs.size < most and not @reaches(point) {
    from = @tip().at
    @dabs.push(Dab { at: from.toward(point, F64(spacing) / from.distance_to(point)) })
  }
}

pub fn Stroke.linger(edit self, milliseconds: Dwell) {
  // No dab moves or dries, and the one under the brush gets all of the time.
  claim @dabs.size == old @dabs.size
  claim every index, dab in @dabs {
    dab.at == (old @dabs)[index].at and dab.dwell >= (old @dabs)[index].dwell
  }

  claim @tip().dwell == min((old self).tip().dwell + milliseconds, max_dwell)

  for behind in 0..min(wake, @dabs.size) {
    index = @dabs.size - 1 - behind
    @dabs[index].dwell = min(@dabs[index].dwell + milliseconds * (wake - behind) / wake, max_dwell)
  }
}
