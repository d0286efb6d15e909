// A finished stroke, which is what's saved. See draft.stet for how one is drawn.
import ../paper/point { Point, is_within }
import ./brush { Brush }
import ./color { Color }
import ./soak { Dwell, max_dwell, time_soaked }

// The distance at which a stroke's dabs are laid.
pub const spacing = 8000

// Two dabs that follow each other in a stroke are far apart if it dropped some between them.
pub fn are_joined(dab: Point, next: Point) -> Bool { dab.distance_to(next) < 1.05 * F64(spacing) }

// A place where the brush touched the bud.
pub data Dab { at: Point, dwell: Dwell = 0 }

pub data Stroke { color: Color, brush: Brush, dabs: List<Dab> } where dabs.size > 0

pub fn Stroke.new(color: Color, brush: Brush, at: Point) -> Stroke {
  Stroke { color, brush, dabs: [Dab { at }] }
}

pub fn Stroke.tip(self) -> Dab { @dabs[@dabs.size - 1] }

// The stroke as if the brush had lingered for this many more milliseconds all along it.
pub fn Stroke.squeezed(self, time: Size) -> Stroke {
  claim is_squeezed(self, result, time)

  dabs = @dabs.map(dab => Dab { ..dab, dwell: min(dab.dwell + time, max_dwell) })
  Stroke { ..self, dabs }
}

// Whether every dab has stayed where it was and gained this much time, up to a minute in all.
pub spec fn is_squeezed(before: Stroke, after: Stroke, time: Int) -> Bool {
  after.color == before.color
    and after.brush == before.brush
    and after.dabs.size == before.dabs.size
    and every index, dab in after.dabs {
      dab.at == before.dabs[index].at and dab.dwell == min(before.dabs[index].dwell + time, 60_000)
    }
}

// Whether this dab has had time to get down to a depth, and to spread out there as far as a point.
pub spec fn soaks(line: Stroke, dab: Int, depth: Size, point: Point) -> Bool {
  line.dabs.get(dab) is some(source)
    and time_soaked(source.dwell, depth) is some(soaked_for)
    and is_within(point.place(), source.at.place(), line.brush.spread(soaked_for))
}

// Whether any pass of the stroke has got down to a depth at this point.
pub fn Stroke.has_soaked(self, at: Point, depth: Size) -> Bool {
  claim result == any dab in 0..@dabs.size { soaks(self, dab, depth, at) }

  @dabs.any(
    dab => time_soaked(dab.dwell, depth) is some(soaked_for)
      and at.is_within(dab.at, @brush.spread(soaked_for))
  )
}
