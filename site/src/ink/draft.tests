import ../support/time_model { Visit, expect_time_adds_up, rubbing, wandering }

test "dabs are evenly spaced, however the pointer jumps" {
  var line = DraftLine(:indigo, :fine, Point(0, 0))
  line.extend_to(Point(5000, 0), 99)
  line.extend_to(Point(30_000, 0), 99)
  expect line.dabs.map(dab => dab.at.x) == [0, 8000, 16_000, 24_000]
}

test "a stroke stops when the ink runs out" {
  var line = DraftLine(:indigo, :fine, Point(0, 0))
  line.extend_to(Point(900_000, 0), 3)
  expect line.dabs.size == 3
}

test "lingering soaks the tip most, and the far end not at all" {
  var line = DraftLine(:indigo, :fine, Point(0, 0))
  line.extend_to(Point(104_000, 0), 99)
  line.linger(Point(104_000, 0), 120_000)
  expect line.stroke().dabs.map(dab => dab.dwell)
    == [0, 0, 10, 20, 30, 40, 50, 60, 70, 80, 90, 120, 120, 120]
}

test "a brush can rest for as long as it likes" {
  var blot = DraftLine(:indigo, :fine, Point(0, 0))
  for _ in 0..3 { blot.linger(Point(0, 0), 50_000_000) }
  expect blot.stroke().tip().dwell == 60_000
}

test "time goes to wherever the brush stays, on any pass" {
  var line = DraftLine(:indigo, :fine, Point(0, 0))
  line.extend_to(Point(200_000, 0), 99)
  line.linger(Point(0, 0), 5000)
  line.linger(Point(24_000, 0), 7000)
  expect line.stroke().dabs[..7].map(dab => dab.dwell) == [5, 12, 12, 7, 7, 7, 0]
}

fn drawn_by(visits: [Visit], brush: Brush) -> Stroke {
  var held = HeldBrush(:indigo, brush, visits[0].at, 0), time = 0
  for visit in visits {
    held.move_to(visit.at, time, 8000)
    time += 1000 * visit.time
  }

  held.stroke_at(time)
}

test "time adds up along any wandering stroke" (brush: Brush, seed: u32) {
  visits = wandering(seed, 200)
  expect_time_adds_up(drawn_by(visits, brush), visits)
}

// A flower with a tenth of its ink opens without a pause.
test "a minute of rubbing a spot takes under a tenth of a flower's ink" {
  set_time_limit(120s)
  (radius, wobble) = each((20_000, 0), (5000, 10_000), (15_000, 15_000), (40_000, 10_000))
  visits = rubbing(radius, each(1, 3, 6), wobble, 1)
  expect drawn_by(visits, each(Brush.all)).dabs.size < 800
}

// The stroke as it would be if every dab were kept, and only the wake were fed.
fn fed_by_the_wake(visits: [Visit]) -> List<Dab> {
  var dabs: List<Dab> = [Dab { at: visits[0].at }]
  for visit in visits {
    while dabs.last() is some(tip) and tip.at.distance_to(visit.at) >= 8000.0 {
      dabs.push(Dab { at: tip.at.toward(visit.at, 8000.0 / tip.at.distance_to(visit.at)) })
    }

    for behind in 0..min(12, dabs.size) {
      dabs[dabs.size - 1 - behind].dwell += visit.time * (12 - behind) / 12
    }
  }

  dabs
}

test "every blot that the wake alone would make lies inside one that the stroke has" (
  brush: Brush,
  seed: u32,
) {
  set_time_limit(120s)
  visits = wandering(seed, 200)
  line = drawn_by(visits, brush)
  for plain in fed_by_the_wake(visits) {
    expect line.dabs.any(
      dab => dab.dwell >= plain.dwell
        and F64(brush.spread(dab.dwell))
          >= F64(brush.spread(plain.dwell)) + dab.at.distance_to(plain.at)
    )
  }
}

test "a flick that's lifted at once takes none of the last rest's time with it" {
  dabs = drawn_by(
    [Visit { at: Point(0, 0), time: 200 }, Visit { at: Point(200_000, 0), time: 0 }],
    :fine,
  ).dabs
  expect dabs.map(dab => dab.dwell) == [200] + List.filled(25, 0)
}

test "a rest feeds the wake in full, all at once or a microsecond at a time" {
  var line = DraftLine(:indigo, :fine, Point(0, 0))
  line.extend_to(Point(88_000, 0), 99)
  parts = each(1, 12_000)
  for _ in 0..parts { line.linger(Point(90_000, 0), 12_000 / parts) }

  expect line.stroke().dabs.map(dab => dab.dwell) == [1, 2, 3, 4, 5, 6, 7, 8, 9, 12, 12, 12]
}
