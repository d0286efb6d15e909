import ../paper/paper { Paper }
import ../recipe { Recipe }
import ../support/sample_papers { Sample, largest, lily_bud }
import ../support/sample_strokes { inked, line_of, scribbles }

test "squeezes add up to a minute in all, and leave dry ink alone" {
  var made = inked(lily_bud, [line_of([90]), line_of([0, 59_000]), line_of([90])], 2)
  for time in [160, 0, 4840] { made.squeeze(time) }
  expect made == inked(lily_bud, [line_of([90]), line_of([5000, 60_000]), line_of([5090])], 2)
}

fn expect_same_as_lingering(sheet: Paper, seed: Int, time: Size) {
  var lines = scribbles(sheet.layers, seed), made = inked(sheet, lines, 2)
  made.squeeze(time)
  for edit line in lines[1..] {
    for edit dab in line.dabs { dab.dwell = min(dab.dwell + time, 60_000) }
  }

  expect made == inked(sheet, lines, 2)
  expect Recipe.for_flower(made).follow() == made
}

test "a squeezed flower is the one that lingering would have made" (
  sample: Sample,
  seed: u32,
  time: u16,
) {
  set_time_limit(120s)
  expect_same_as_lingering(sample.paper(), seed, time)
}

test "so is each of the largest flowers" {
  set_time_limit(120s)
  expect_same_as_lingering(each(largest).paper(), 1, each(300, 60_000))
}
