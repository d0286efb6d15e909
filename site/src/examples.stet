// Finished flowers, for someone who'd like to see one opened before making their own.
import ./flower { Flower }
import ./ink/brush { Brush }
import ./ink/color { Color }
import ./ink/draft { DraftLine }
import ./ink/soak { Dwell }
import ./ink/stroke { Stroke }
import ./paper/point { Point, middle }
import ./paper/species { Species }

pub table Example | label: Str    | kind: Species {
  fiddleheads     | "Fiddleheads" | :lily
  peacock         | "Peacock"     | :lotus
  lace            | "Lace"        | :star
}

pub fn Example.made(self) -> Flower {
  var made = @bud()
  for line in @strokes() { made.draw(line) }
  made.dry()
  made
}

// Whether a flower is this example, unchanged.
pub fn Example.matches(self, made: Flower) -> Bool {
  made.paper.species == @kind
    and not made.keeps_heart_clean
    and made.stains.map(stain => stain.stroke) == @strokes()
    and made.paper == @bud().paper
}

fn Example.bud(self) -> Flower {
  folded_bud(@kind) catch _ { panic("an example's folds can be made") }
}

// Every other petal goes in first, so dark copies alternate with faint ones.
fn folded_bud(kind: Species) -> Flower {
  var bud = Flower(kind)
  for first in 0..2 {
    for petal in first..kind.petals by 2 { bud.fold(bud.paper.tuck(petal) else continue) }
  }

  bud
}

fn Example.strokes(self) -> List<Stroke> {
  match self {
    :fiddleheads => [
      curve(:crimson, :medium, 300, along => Point.polar(360.0 * along, 345_000.0)),
      curve(:indigo, :medium, 520, along => Point.polar(720.0 * along, 255_000.0 * along)),
    ]
      + List.filled_by(
        6,
        spot => blot(:marigold, :medium, 900, Point.polar(30.0 + 60.0 * F64(spot), 420_000.0)),
      )
    :peacock => [
      curve(:jade, :medium, 800, along => Point.polar(360.0 * along, 175_000.0)),
      curve(:marigold, :fine, 2400, along => Point.polar(360.0 * along, 100_000.0)),
      blot(:indigo, :broad, 1800, middle),
    ]
      + List.filled_by(
        8,
        spot => blot(:violet, :broad, 900, Point.polar(45.0 * F64(spot), 290_000.0)),
      )
    :lace => [
      curve(:indigo, :fine, 1800, along => Point.polar(360.0 * along, scallop(along))),
      curve(:crimson, :fine, 1800, along => Point.polar(360.0 * along, 150_000.0)),
      blot(:indigo, :medium, 2500, middle),
    ]
  }
}

fn scallop(along: F64) -> F64 { 300_000.0 - 45_000.0 * (4320.0 * along).to_radians().cos() }

fn blot(color: Color, brush: Brush, dwell: Dwell, at: Point) -> Stroke {
  curve(color, brush, dwell, _ => at)
}

// A stroke that lingers evenly along a path, which is given from 0 to 1.
fn curve(color: Color, brush: Brush, dwell: Dwell, path: fn(F64) -> Point) -> Stroke {
  var drawn = DraftLine(color, brush, path(0.0))
  for step in 1..=200 { drawn.extend_to(path(F64(step) / 200.0), Int.max_value()) }
  var line = drawn.stroke()
  for edit dab in line.dabs { dab.dwell = dwell }
  line
}
