import ./ink/stroke { Stroke }
import ./paper/point { middle }

test "an example is kept only once it's been drawn on" {
  var desk = Desk { flower: each(Example.all).made() }
  var drawn_on = copy desk
  desk.replace_with(Flower(:lily))
  expect desk.kept is none

  drawn_on.flower.draw(Stroke(:soot, :fine, middle))
  mine = copy drawn_on.flower
  drawn_on.replace_with(Flower(:lily))
  drawn_on.bring_back()
  expect drawn_on.flower == mine
}

test "an example counts as changed for just as long as its Heart is kept clean" {
  var desk = Desk { flower: each(Example.all).made() }
  expect not desk.flower.keeps_heart_clean
  desk.flower.keep_heart_clean(true)
  var switched_back = copy desk
  mine = copy desk.flower
  desk.replace_with(Flower(:lily))
  desk.bring_back()
  expect desk.flower == mine

  switched_back.flower.keep_heart_clean(false)
  switched_back.replace_with(Flower(:lily))
  expect switched_back.kept is none
}

// An example that was saved earlier is known by its ink, so that mustn't change unnoticed.
test "the examples have the dabs that they've always had" {
  dabs = Example.all.map(it => it.made().stains.flat_map(stain => stain.stroke.dabs))
  expect dabs.map(all => all.size) == [482, 226, 484]
  expect dabs.map(all => all.sum(dab => dab.at.x.abs() + dab.at.y.abs() + dab.dwell))
    == [165924530, 43850591, 163816409]
}
