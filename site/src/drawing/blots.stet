// The shape of ink on paper.
import ../ink/copies { Mark }
import ../ink/soak { strength }
import ../ink/stroke { Brush, Stroke, spacing }
import ../paper/point { Point }
import ../paper/polygon { Polygon }
import ./shapes { outline_path }

// Even the top layer's ink is a little sheer, so that colors mix where strokes cross.
pub fn ink_opacity(depth: Size) -> Text { (0.9 * F64(strength(depth)) / 1000.0).to_fixed(2) }

// A disc for each mark, and a band between neighbors that are too small to run together. All of
// them go clockwise, so that they're filled as one shape.
pub fn ink_path(brush: Brush, marks: [Mark]) -> Text {
  var path = ""
  for index, mark in marks {
    radius = brush.spread(mark.wet_for)
    path.add(disc(mark.at, radius))
    next = marks.get(index + 1) else continue
    narrower = min(radius, brush.spread(next.wet_for))
    if next.dab == mark.dab + 1 and narrower < 2 * spacing {
      path.add(band(mark.at, next.at, narrower))
    }
  }

  path
}

// A stroke as it looks on top of the bud.
pub fn stroke_path(line: Stroke) -> Text {
  marks = List.filled_by(line.dabs.size, dab => Mark {
    dab,
    at: line.dabs[dab].at,
    wet_for: line.dabs[dab].dwell,
  })

  ink_path(line.brush, marks)
}

fn disc(center: Point, radius: Int) -> Text {
  "M{center.x} {center.y}m{-radius} 0a1 1 0 0 1 {2 * radius} 0a1 1 0 0 1 {-2 * radius} 0"
}

fn band(from: Point, to: Point, radius: Int) -> Text {
  left = Point.polar(from.angle_to(to) - 90.0, F64(radius))
  right = Point(-left.x, -left.y)
  outline_path([
    Polygon { corners: [from.plus(left), to.plus(left), to.plus(right), from.plus(right)] },
  ])
}

test "marks are joined only if no dab between them stayed dry" {
  first = Mark { dab: 0, at: Point(0, 0), wet_for: 0 }
  second = Mark { dab: 1, at: Point(8000, 0), wet_for: 0 }
  expect ink_path(:fine, [first, second]).contains("M0 -3850L8000 -3850L8000 3850L0 3850Z")
  expect ink_path(:fine, [first, Mark { ..second, dab: 2 }])
    == disc(first.at, 3850) + disc(second.at, 3850)
}
