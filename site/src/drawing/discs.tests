import random
import ../support/svg_shapes { read_shape }

// Compares the path with the plain discs, at points that are mostly just beside a rim.
fn check(row: [Disc], seed: Int) {
  shape = read_shape(discs_path(row))
  var dice = random.new(seed)
  for disc in row {
    for aside in [-10.0, 10.0, -10.0, 10.0, -F64(disc.radius) * dice.float(), 5000.0] {
      spot = disc.center.plus(Point.polar(dice.float() * 360.0, F64(disc.radius) + aside))
      beyond_rims = row.map(it => it.center.distance_to(spot) - F64(it.radius))
      if beyond_rims.any(distance => distance.abs() < 5.0) { continue }
      expect shape.contains(spot) == beyond_rims.any(distance => distance < 0.0)
    }
  }
}

// On so coarse a grid, discs often coincide, just touch, nest or double back exactly.
type Notch = Int where 0 <= it <= 6

test "a path fills just what its discs cover" (
  first: (Notch, Notch, Notch),
  rest: List<(Notch, Notch, Notch)>,
  seed: u32,
) {
  row = ([first] + rest).map(((x, y, size)) => Disc {
    center: Point(x * 8000, y * 8000),
    radius: (size + 1) * 4000,
  })

  check(row, seed)
}

test "so does the path of a ragged stroke, however wide it is and however sharply it turns" {
  (radius, turn) = (each(4000, 9000, 30_000, 105_800), each(0.0, 15.0, 90.0, 360.0))
  var dice = random.new(each(0..5)), row = List<Disc>(), center = Point(0, 0), heading = 0.0
  for _ in 0..60 {
    row.push(Disc { center, radius: radius * (100 - dice.below(12)) / 100 })
    heading += (dice.float() - 0.5) * turn
    center = center.plus(Point.polar(heading, 8000.0))
  }

  check(row, 1)
}

test "a disc that its neighbors cover adds nothing to the path" {
  (left, right) =
    (Disc { center: Point(0, 0), radius: 100 }, Disc { center: Point(20, 0), radius: 100 })
  between = Disc { center: Point(10, 0), radius: each(50, 99) }
  expect discs_path([left, between, right]) == discs_path([left, right])
}
