// Geometry as the text of SVG attributes, in the table's own steps.
import ../paper/crease { Crease }
import ../paper/layer { Hinge, folded }
import ../paper/point { Point, middle }
import ../paper/polygon { Polygon }

// A matrix is read from points this far apart, so that their rounding doesn't show.
const span = 1_000_000

pub fn outline_path(outlines: [Polygon]) -> Text {
  outlines.map(outline => "M{outline.corners.map(at => "{at.x} {at.y}").join("L")}Z").join("")
}

// Moves what's drawn on the flat flower to where these folds carry it.
pub fn folding_matrix(hinges: [Hinge]) -> Text { matrix(at => folded(at, hinges)) }

// Flattens a flap that has swung this many degrees into its shadow. The light is at the top left.
pub fn shadow_matrix(hinge: Crease, degrees: F64) -> Text {
  turn = degrees.to_radians()
  matrix(at => {
    reach = hinge.distance_to(at)
    at
      .plus(Point.polar(hinge.angle(), reach * (turn.cos() - 1.0)))
      .plus(Point.polar(150.0, reach * turn.sin() * 0.45))
  })
}

fn matrix(move: fn(Point) -> Point) -> Text {
  (origin, across, down) = (move(middle), move(Point(span, 0)), move(Point(0, span)))
  terms = [across.x - origin.x, across.y - origin.y, down.x - origin.x, down.y - origin.y]
  "matrix({terms.map(term => (F64(term) / F64(span)).to_fixed(5)).join(" ")} {origin.x} {origin.y})"
}

expect outline_path([Polygon { corners: [Point(0, 0), Point(5, 1), Point(-2, 7)] }])
  == "M0 0L5 1L-2 7Z"

expect folding_matrix([Hinge { fold: 0, crease: Crease.through(Point(100, 0), 90.0) }])
  == "matrix(-1.00000 0.00000 0.00000 1.00000 200 0)"

test "two folds that meet at 45 degrees make a quarter turn" {
  first = Hinge { fold: 0, crease: Crease.through(middle, 90.0) }
  second = Hinge { fold: 1, crease: Crease.through(middle, 45.0) }
  expect folding_matrix([first, second]) == "matrix(0.00000 -1.00000 1.00000 0.00000 0 0)"
}
