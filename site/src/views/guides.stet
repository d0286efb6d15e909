// The marks that help with folding.
import ../drawing/shapes { outline_path }
import ../paper/crease { Crease }
import ../paper/paper { Paper }
import ../paper/point { Point, middle }
import ../paper/species { Species, flower_radius }

// A stub of a petal's base that's shorter than this would show as a lone dash, so it gets no hint.
const shortest_hint = 30_000.0

// The flat flower's outline and its petals' numbers, chalked on the table.
pub view Template(kind: Species) {
  <g class="template">
    <circle r={flower_radius}/>
    <path d={outline_path(kind.cut_out().map(layer => layer.outline))}/>
    for petal in 0..kind.petals {
      at = Point.polar(kind.angle(petal), flower_radius * 1.06)
      <text transform="translate({at.x} {at.y}) scale(3000)">{petal + 1}</text>
    }
  </g>
}

// A dashed crease and an arrow on each petal that's still to fold, as in an origami diagram.
pub view Suggestions(sheet: Paper) {
  for petal in sheet.open_petals() {
    (left, right) = sheet.unmoved_base(petal) else continue
    if left.distance_to(right) < shortest_hint { continue }
    center = left.toward(right, 0.5)
    <g class="suggestion">
      <line x1={left.x} y1={left.y} x2={right.x} y2={right.y}/>
      <path
        transform="translate({center.x} {center.y}) rotate({sheet.species.angle(petal)}) scale(1000)"
        d="M0 -195Q60 -35 0 125M-12 80L0 125L38 99"
      />
    </g>
  }
}

pub view CreaseLine(line: Crease) {
  on_line = line.nearest_to(middle)
  from = on_line.plus(Point.polar(line.angle() - 90.0, 3.0 * flower_radius))
  to = on_line.plus(Point.polar(line.angle() + 90.0, 3.0 * flower_radius))

  <Trail from={from} to={to}/>
}

pub view Trail(from: Point, to: Point) {
  <line class="crease" x1={from.x} y1={from.y} x2={to.x} y2={to.y}/>
}
