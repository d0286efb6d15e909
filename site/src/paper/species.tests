test "every part is convex and clockwise" {
  for layer in each(Species.all).cut_out() {
    for side in layer.outline.sides() {
      expect layer.outline.corners.all(corner => side.distance_to(corner) < 1.0)
    }
  }
}

test "petals are attached to the heart, and clear of each other" {
  species = each(Species.all)
  layers = species.cut_out()
  expect layers.size == species.petals + 1
  for later, petal in layers {
    for other in layers[..later] {
      expect not petal.outline.overlaps(other.outline)
      expect petal.outline.borders(other.outline) == (other.part == :heart)
    }
  }
}

test "a petal that's folded at its base fits on the heart" {
  species = each(Species.all)
  tucked = species.petal_outline(1).mirrored(species.base_crease(1))
  for petal in 0..species.petals { expect tucked.split(species.base_crease(petal)).far is none }
}
