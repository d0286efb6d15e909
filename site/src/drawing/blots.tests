import ../inked { read_shape }

// The edge of the ink from two neighboring dabs, which is ragged in thirteen different ways.
fn bleed_of_pair(brush: Brush, first: Size, wet_for: Int) -> Text {
  bleed_path(brush, [
    Mark { dab: first, at: Point(0, 0), wet_for },
    Mark { dab: first + 1, at: Point(spacing, 0), wet_for },
  ])
}

// The layer above has always been wet for at least 20 ms longer.
test "the join between two blots never sticks out from under the layer above" {
  (brush, first) = (each(Brush.all), each(0..13))
  for wet_for in 0..400 {
    above = read_shape(bleed_of_pair(brush, first, wet_for + 20))
    for join in read_shape(bleed_of_pair(brush, first, wet_for)).polygons {
      edge = join.bounds().bottom - 1
      for along in 0..spacing by 250 { expect above.contains(Point(along, edge)) }
    }
  }
}
