// Turns a drag into the fold that was meant. Hands aren't exact, so a crease that's nearly on one
// of the flower's own lines is put on it.
import ./crease { Crease }
import ./flap { Fold }
import ./paper { Paper }
import ./point { Point, middle }
import ./species { Species }

const snap_degrees = 10.0
const base_snap = 70_000.0
const middle_snap = 25_000.0

// A drag that starts on the paper carries that spot along. One that starts beside the paper rules a
// crease across it.
pub fn fold_for_drag(sheet: Paper, from: Point, to: Point) -> Fold? {
  held = sheet.top_layer_at(from) else return ruled(sheet, from, to)
  between = Crease.through(from.toward(to, 0.5), to.angle_to(from))
  line = match open_petal_at(sheet, from) {
    some(petal) => kept_on_petal(between, sheet.species, petal)
    none => snapped(between, sheet.species)
  }

  Fold { crease: line, held: [held] }
}

pub fn fold_for_tap(sheet: Paper, at: Point) -> Fold? { sheet.tuck(try open_petal_at(sheet, at)) }

fn open_petal_at(sheet: Paper, at: Point) -> Int? {
  top = sheet.layers[try sheet.top_layer_at(at)]
  if top.part is :petal(petal) and top.hinges.is_empty() { petal } else { none }
}

// Every layer that the line crosses is folded toward the middle.
fn ruled(sheet: Paper, from: Point, to: Point) -> Fold? {
  var line = Crease.through(from, from.angle_to(to) + 90.0)
  if line.distance_to(middle) > 0.0 { line = Crease.through(from, from.angle_to(to) - 90.0) }
  line = snapped(line, sheet.species)

  just_beyond = Point.polar(line.angle(), 2000.0)
  path = List.filled_by(
    101,
    step => line.nearest_to(from.toward(to, F64(step) / 100.0)).plus(just_beyond),
  )
  var held = List<Int>()
  for index, layer in sheet.layers {
    if path.any(at => layer.outline.contains(at)) { held.push(index) }
  }

  if held.is_empty() { none } else { Fold { crease: line, held } }
}

// However far a petal is pulled inward, its crease stops short of the heart.
fn kept_on_petal(line: Crease, kind: Species, petal: Int) -> Crease {
  base = kind.base_crease(petal)
  (left, right) = kind.base(petal)
  root = left.toward(right, 0.5)
  slant = degrees_between(line.angle(), base.angle())
  if slant > 90.0 { return line }
  if slant <= 1.5 * snap_degrees {
    if line.distance_to(root) > -base_snap { return base }
    return Crease.through(line.nearest_to(root), base.angle())
  }

  corner = if line.distance_to(left) > line.distance_to(right) { left } else { right }
  if line.distance_to(corner) > 0.0 { Crease.through(corner, line.angle()) } else { line }
}

// Moves a crease onto a petal's base, or onto a line that halves the flower, if one is close.
fn snapped(line: Crease, kind: Species) -> Crease {
  bases = List.filled_by(kind.petals, petal => kind.base_crease(petal))
  halvings =
    List.filled_by(2 * kind.petals, turn => Crease.through(middle, kind.angle(turn) / 2.0 + 90.0))
  close = (bases + halvings).filter(guide => {
    degrees_between(guide.angle(), line.angle()) <= snap_degrees
      and (guide.distance_to(middle) - line.distance_to(middle)).abs() <= middle_snap
  })

  close.min_by(guide => degrees_between(guide.angle(), line.angle())) else line
}

fn degrees_between(one: F64, other: F64) -> F64 {
  ((one - other + 180.0).floor_mod(360.0) - 180.0).abs()
}
