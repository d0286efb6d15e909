// The shape of ink on paper.
import ../ink/brush { Brush }
import ../ink/copies { Mark }
import ../ink/soak { darkness }
import ../ink/stroke { Stroke, are_joined, spacing }
import ../paper/point { Point }
import ../paper/polygon { Polygon }
import ./discs { Disc, discs_path }
import ./shapes { outline_path }

// Wider blots have no band, and meet in a waist that's 86% of `spacing` or more from their line. A
// wider band than this could show under them where the paper is bare.
const widest_band = spacing * 85 / 100

// Even the top layer's ink is a little sheer, so that colors mix where strokes cross.
pub fn ink_opacity(depth: Size) -> Text { (0.9 * darkness(depth)).to_fixed(4) }

// The ragged outer edge of some ink, which is never wider than its spread.
pub fn bleed_path(brush: Brush, marks: [Mark]) -> Text {
  ribbon(marks, mark => brush.spread(mark.soaked_for) * (100 - mark.dab * mark.dab * 7 % 13) / 100)
}

// The dense middle of some ink.
pub fn paint_path(brush: Brush, marks: [Mark]) -> Text {
  ribbon(marks, mark => brush.spread(mark.soaked_for) * 60 / 100)
}

// A stroke as it lies on top of the bud.
pub fn surface_marks(line: Stroke) -> List<Mark> {
  List.filled_by(line.dabs.size, dab => Mark {
    dab,
    at: line.dabs[dab].at,
    soaked_for: line.dabs[dab].dwell,
  })
}

// A disc for each mark, and a band between neighbors that are too small to run together. All of
// them go clockwise, so that they're filled as one shape.
fn ribbon(marks: [Mark], radius_of: fn(Mark) -> Int) -> Text {
  var path = discs_path(marks.map(mark => Disc { center: mark.at, radius: radius_of(mark) }))
  for index, mark in marks {
    next = marks.get(index + 1) else continue
    narrower = min(radius_of(mark), radius_of(next))
    if narrower < spacing and are_neighbors(mark, next) {
      path.add(band(mark.at, next.at, min(narrower, widest_band)))
    }
  }

  path
}

fn are_neighbors(mark: Mark, next: Mark) -> Bool {
  next.dab == mark.dab + 1 and are_joined(mark.at, next.at)
}

fn band(from: Point, to: Point, radius: Int) -> Text {
  left = Point.polar(from.angle_to(to) - 90.0, F64(radius))
  right = Point(-left.x, -left.y)
  outline_path([
    Polygon { corners: [from.plus(left), to.plus(left), to.plus(right), from.plus(right)] },
  ])
}

test "marks are joined only if no dab between them fell short of the layer or was dropped" {
  first = Mark { dab: 0, at: Point(0, 0), soaked_for: 0 }
  second = Mark { dab: 1, at: Point(8000, 0), soaked_for: 0 }
  expect paint_path(:fine, [first, second]).contains("M0 -3960L8000 -3960L8000 3960L0 3960Z")
  expect paint_path(:fine, [first, Mark { ..second, dab: 2 }])
    == discs_path([first, second].map(mark => Disc { center: mark.at, radius: 3960 }))
  expect not paint_path(:fine, [first, Mark { ..second, at: Point(16_000, 0) }]).has('L')
}
