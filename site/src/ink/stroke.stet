import ../paper/point { Point }
import ./soak { Dwell, max_dwell }

// The distance between a stroke's dabs.
pub const spacing = 8000

// A resting brush also feeds the line behind it, for this many dabs.
const wake = 7

pub table Color | label: Str | paint: Literal {
  indigo        | "Indigo"   | "#1f3585"
  crimson       | "Crimson"  | "#b3123c"
  marigold      | "Marigold" | "#e08600"
  jade          | "Jade"     | "#0a7560"
  violet        | "Violet"   | "#6b2a96"
  soot          | "Soot"     | "#1d1b22"
}

pub table Brush | label: Str | radius: Int {
  fine          | "Fine"     | 7000
  medium        | "Medium"   | 14_000
  broad         | "Broad"    | 26_000
}

// How far ink has spread in a layer that has been wet for this long.
pub fn Brush.spread(self, wet_for: Dwell) -> Int {
  claim 0 < result <= @widest_spread()

  percent = 55 + min(wet_for, 300) / 6 + min(wet_for, 3000) / 16
  @radius * percent / 100
}

pub fn Brush.widest_spread(self) -> Int { 3 * @radius }

// A lower layer is never the wetter, so its blot can't reach past the one that fed it.
pub proof fn a_drier_blot_is_no_wider(brush: Brush, drier: Dwell, wetter: Dwell) {
  require drier <= wetter

  claim brush.spread(drier) <= brush.spread(wetter)
}

// A place where the brush touched the bud.
pub data Dab { at: Point, dwell: Dwell = 0 }

pub data Stroke { color: Color, brush: Brush, dabs: List<Dab> } where dabs.size > 0

pub fn Stroke.new(color: Color, brush: Brush, at: Point) -> Stroke {
  Stroke { color, brush, dabs: [Dab { at }] }
}

pub fn Stroke.tip(self) -> Dab { @dabs[@dabs.size - 1] }

// Lays dabs toward a point, until the stroke has as many as `most`.
pub fn Stroke.extend_to(edit self, point: Point, most: Int) {
  while @dabs.size < most {
    from = @tip().at
    distance = from.distance_to(point)
    if distance < F64(spacing) { return }
    @dabs.push(Dab { at: from.toward(point, F64(spacing) / distance) })
  }
}

pub fn Stroke.linger(edit self, milliseconds: Dwell) {
  for behind in 0..min(wake, @dabs.size) {
    index = @dabs.size - 1 - behind
    @dabs[index].dwell = min(@dabs[index].dwell + milliseconds * (wake - behind) / wake, max_dwell)
  }
}
