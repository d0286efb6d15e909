import ../ink/stroke { Dab, Stroke }
import ../paper/point { Point }

test "the picture has a blot on the petal that was on top, and a fainter one on the heart" {
  var lily = Flower(:lily)
  lily.fold(lily.paper.tuck(3) else panic("it's flat"))
  lily.draw(Stroke {
    color: :jade,
    brush: :fine,
    dabs: [Dab { at: Point(0, 200_000), dwell: 500 }],
  })

  file = picture_of(lily).text()
  expect file.contains(`"url(#zone-0-0)" fill-opacity="0.9000"><path d='M0 530000m`)
  expect file.contains(`"url(#zone-1-1)" fill-opacity="0.7500"><path d='M0 200000m`)
  expect file.contains("#0a7560") and not file.contains("zone-1-0")
}
