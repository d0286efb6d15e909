import ../ink/stroke { Dab, Stroke }
import ../paper/layer { unfolded }
import ../paper/paper { Paper }
import ../paper/point { Point }
import ../support/ink_model { Pierced, expect_soaked, expect_soaked_to_the_heart, spots_around }
import ../support/ink_reader { darkness_at, picture_ink }
import ../support/sample_papers { Sample, largest, lily_folded_across }
import ../support/sample_strokes { inked, scribbles }

test "the picture has a blot on the petal that was on top, and a fainter one on the heart" {
  var lily = Flower(:lily)
  lily.fold(lily.paper.tuck(3) else panic("it's flat"))
  lily.draw(Stroke {
    color: :jade,
    brush: :fine,
    dabs: [Dab { at: Point(0, 200_000), dwell: 500 }],
  })

  file = picture_of(lily).text()
  expect file.contains(`"url(#zone-0-0)" fill-opacity="0.9000"><path d='M0 530000m`)
  expect file.contains(`"url(#zone-1-1)" fill-opacity="0.7500"><path d='M0 200000m`)
  expect file.contains("#0a7560") and not file.contains("zone-1-0")
}

test "a clean Heart keeps ink from just as much of a petal as it's folded over" {
  strokes = [500_000, 750_000].map(y => Stroke {
    color: :indigo,
    brush: :medium,
    dabs: [Dab { at: Point(0, y), dwell: 1000 }],
  })

  // The first dot is on the Heart and then Petal 4, and the second on Petal 1 and then Petal 4.
  places = [-200_000, 500_000, -450_000, 750_000].map(y => Point(0, y))
  var made = inked(lily_folded_across(), strokes, 0)
  for (is_on, darkness) in [(true, [0.0, 0.0, 0.9, 0.75]), (false, [0.9, 0.75, 0.9, 0.75])] {
    made.keep_heart_clean(is_on)
    ink = picture_ink(picture_of(made).text())
    expect places.map(at => darkness_at(ink, at)) == darkness
  }
}

// Folds the picture up again, and pushes pins through it, with and without a clean Heart.
fn check_picture(sheet: Paper, seed: Int) {
  strokes = scribbles(sheet.layers, seed)
  var made = inked(sheet, strokes, 0)
  ink = picture_ink(picture_of(made).text())
  made.keep_heart_clean(true)
  clean_ink = picture_ink(picture_of(made).text())
  for spot in spots_around(strokes, sheet.layers, seed) {
    origins = sheet.layers
      .filter(layer => layer.outline.contains(spot))
      .map(layer => unfolded(spot, layer.hinges))
    expect_soaked(origins.map(at => Pierced(at, ink)), strokes, spot)
    clean_core = origins.map(at => Pierced(at, clean_ink))
    expect_soaked_to_the_heart(clean_core, strokes, spot, sheet.layers)
  }
}

test "a picture has each stroke on every layer that it soaked into, and on no other" (
  sample: Sample,
  seed: u32,
) {
  set_time_limit(120s)
  check_picture(sample.paper(), seed)
}

test "so has a picture of the largest flowers" {
  set_time_limit(120s)
  check_picture(each(largest).paper(), 1)
}
