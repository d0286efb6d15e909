import random
import ../support/svg_shapes { read_shape }

// The edge of the ink from two neighboring dabs, which is ragged in thirteen different ways.
fn bleed_of_pair(brush: Brush, first: Size, soaked_for: Int) -> Text {
  bleed_path(brush, [
    Mark { dab: first, at: Point(0, 0), soaked_for },
    Mark { dab: first + 1, at: Point(spacing, 0), soaked_for },
  ])
}

// The layer above has always soaked for at least 20 ms longer.
test "the join between two blots never sticks out from under the layer above" {
  (brush, first) = (each(Brush.all), each(0..13))
  for soaked_for in 0..400 {
    above = read_shape(bleed_of_pair(brush, first, soaked_for + 20))
    for join in read_shape(bleed_of_pair(brush, first, soaked_for)).polygons {
      edge = join.bounds().bottom - 1
      for along in 0..spacing by 250 { expect above.contains(Point(along, edge)) }
    }
  }
}

// A hundred dabs, which turn by up to ten degrees at each, and soak more or less as they go.
fn wandering_marks(seed: Int) -> List<Mark> {
  var dice = random.new(seed), marks = List<Mark>()
  var at = Point(0, 0), heading = dice.float() * 360.0, soaked_for = dice.below(4000)
  for dab in 0..100 {
    marks.push(Mark { dab, at, soaked_for })
    heading += dice.float() * 20.0 - 10.0
    at = at.plus(Point.polar(heading, F64(spacing)))
    soaked_for = (soaked_for + dice.below(201) - 100).clamp(0, 4000)
  }

  marks
}

// Discs and joins that are too small to overlap much come to seven or eight times a stroke's
// length.
test "the edge to paint grows with a stroke's length, and not with its width" (
  brush: Brush,
  seed: u32,
) {
  marks = wandering_marks(seed)
  for path in [bleed_path(brush, marks), paint_path(brush, marks)] {
    expect read_shape(path).edge_length() < 12.0 * F64(marks.size * spacing)
  }
}
