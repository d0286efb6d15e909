import random
import ../paper/paper { Paper }
import ../support/sample_papers {
  Sample, is_on_an_edge, lily_bud, lily_folded_across, lily_with, spot_on, star_bud,
}
import ../support/sample_strokes { inked, line_of }
import ./draft { DraftLine }

fn count_of(made: Flower, time: Size) -> Count? { gauge_of(made)?.after(time) }

test "the count goes by the least soaked point that's wet, and by the thickest place" {
  made = inked(lily_bud, [line_of([0]), line_of([900, 90, 500]), line_of([200])], 2)
  expect [0, 29, 30, 160, 329, 330, 100_000].map(time => count_of(made, time)?.through)
    == [3, 3, 4, 5, 6, 7, 7]
  expect count_of(inked(lily_bud, [line_of([0])], 0), 500) is none

  // This dot is on a tip, where there's only one layer.
  tip = Stroke(:jade, :fine, Point(0, 900_000))
  expect count_of(inked(lily_with([0, 1]), [tip], 1), 20) == Count { through: 2, total: 3 }
  expect count_of(inked(star_bud.paper(), [line_of([0])], 1), 1559)
    == Count { through: 12, total: 13 }
}

// How far a dot at this height gets, and in how many layers, while the Heart is kept clean.
fn clean_count(sheet: Paper, y: Int, time: Size) -> (Size, Size)? {
  var made = inked(sheet, [Stroke(:jade, :fine, Point(0, y))], 1)
  made.keep_heart_clean(true)
  count_of(made, time).map(it => (it.through, it.total))
}

test "neither a clean Heart nor what's under it is counted as soaked" {
  for (time, through) in [(0, 1), (299, 5), (300, 6), (420, 6), (60_000, 6)] {
    expect clean_count(lily_bud, 0, time) == (through, 7)
  }

  expect clean_count(Paper(:lily), -360_000, 500) == (0, 1)
  expect clean_count(Paper(:lily), -370_000, 500) == (1, 1)
  expect clean_count(lily_folded_across(), 500_000, 500) == (0, 2)
  expect clean_count(lily_folded_across(), 750_000, 500) == (2, 2)
  expect clean_count(lily_with([0, 1]), 900_000, 500) == (1, 1)
}

test "the count goes by the thickest place if the wet ink's middle is all beside the paper" {
  expect clean_count(lily_with([0, 1]), 1_003_000, 500) == (2, 3)
}

test "the count includes paper that a line crosses between two dabs, unless it dropped those between" {
  // Both dabs are beside a petal's tip.
  (gap, count) = each((8000, (1, 1)), (12_000, (2, 3)))
  dabs = [-gap / 2, gap / 2].map(x => Dab { at: Point(x, 999_000), dwell: 500 })
  var made = inked(lily_with([0, 1]), [Stroke { color: :jade, brush: :broad, dabs }], 1)
  made.keep_heart_clean(true)
  expect dabs.all(dab => pinned(made.paper.layers, dab.at) == (0, 0))
  expect count_of(made, 0).map(it => (it.through, it.total)) == count
}

// How many layers a pin goes through before it meets the Heart, and how many there are in all.
fn pinned(layers: [Layer], spot: Point) -> (Int, Int) {
  parts = layers.filter(it => it.outline.contains(spot)).map(it => it.part)
  (parts.find(:heart) else parts.size, parts.size)
}

// A dot or a short line, which starts on the paper and has soaked for this long.
fn dash(layers: [Layer], dwell: Dwell, edit dice: random.Rng) -> Stroke {
  var drawn = DraftLine(:jade, :fine, spot_on(layers, edit dice))
  drawn.extend_to(spot_on(layers, edit dice), 1 + dice.below(12))
  var line = drawn.stroke()
  for edit dab in line.dabs { dab.dwell = dwell }
  line
}

// Points all along the middle of a line, a hundred steps apart.
fn middle_of(line: Stroke) -> List<Point> {
  List.filled_by(80 * line.dabs.size - 79, step => {
    from = line.dabs[step / 80].at
    from.toward(line.dabs.get(step / 80 + 1)?.at else from, F64(step % 80) / 80.0)
  })
}

test "with a clean Heart, a squeeze is counted where the wet lines could go deepest" (
  sample: Sample,
  seed: u32,
) {
  set_time_limit(120s)
  var sheet = sample.paper(), dice = random.new(seed)
  lines = List.filled_by(3, index => dash(sheet.layers, 40 * index, edit dice))
  var made = inked(sheet, lines, 2)
  made.keep_heart_clean(true)
  (whole, begun) = (count_of(made, 60_000) else panic("ink is wet"), count_of(made, 100))

  // It's the count at some point of a wet line. No other is better, but for those at an edge.
  spots = lines[1..].flat_map(line => middle_of(line))
  counted: (Int, Int) = (whole.through, whole.total)
  expect spots.any(spot => pinned(sheet.layers, spot) == counted)
  for spot in spots {
    expect pinned(sheet.layers, spot) <= counted or is_on_an_edge(sheet.layers, spot)
  }

  // In 140 ms, ink gets to four layers.
  expect begun == Count { through: min(4, whole.through), total: whole.total }
}
