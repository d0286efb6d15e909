test "dabs are evenly spaced, however the pointer jumps" {
  var line = Stroke(:indigo, :fine, Point(0, 0))
  line.extend_to(Point(5000, 0), 99)
  line.extend_to(Point(30_000, 0), 99)
  expect line.dabs.map(dab => dab.at.x) == [0, 8000, 16_000, 24_000]
}

test "a stroke stops when the ink runs out" {
  var line = Stroke(:indigo, :fine, Point(0, 0))
  line.extend_to(Point(900_000, 0), 3)
  expect line.dabs.size == 3
}

test "lingering wets the tip most, and the far end not at all" {
  var line = Stroke(:indigo, :fine, Point(0, 0))
  line.extend_to(Point(104_000, 0), 99)
  line.linger(120)
  expect line.dabs.map(dab => dab.dwell)
    == [0, 0, 10, 20, 30, 40, 50, 60, 70, 80, 90, 100, 110, 120]
}

test "a brush can rest for as long as it likes" {
  var blot = Stroke(:indigo, :fine, Point(0, 0))
  for _ in 0..3 { blot.linger(50_000) }
  expect blot.tip().dwell == 60_000
}
