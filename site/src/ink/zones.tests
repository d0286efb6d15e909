import random
import ../support/sample_papers { Sample, is_on_an_edge, largest, lily_with, spot_on }

// Each layer that has a zone at this point, with that zone's depth.
fn depths_at(all: [Zone], spot: Point) -> List<(Int, Int)> {
  all
    .filter(zone => zone.patches.any(patch => patch.contains(spot)))
    .map(zone => (Int(zone.layer), Int(zone.depth)))
}

test "the heart is deeper where more petals cover it" {
  all = zones_of(lily_with([0, 3]).layers)
  expect depths_at(all, Point(1000, 1000)) == [(0, 0), (1, 1), (2, 2)]
  expect depths_at(all, Point(0, -340_000)) == [(1, 0), (2, 1)]
  expect depths_at(all, Point(350_000, 0)) == [(2, 0)]
}

test "zones agree with counting the layers over a point" (sample: Sample, seed: u32) {
  set_time_limit(120s)
  compare_with_a_count(sample.paper().layers, seed)
}

test "they agree on the largest flowers too" {
  set_time_limit(120s)
  compare_with_a_count(each(largest).paper().layers, 1)
}

fn compare_with_a_count(layers: [Layer], seed: Int) {
  all = zones_of(layers)
  var dice = random.new(seed)
  for turn in 0..300 {
    anywhere = Point.polar(dice.float() * 360.0, dice.float() * 600_000.0)
    spot = if turn < 40 { anywhere } else { spot_on(layers, edit dice) }
    if is_on_an_edge(layers, spot) { continue }
    var expected = List<(Int, Int)>()
    for index, it in layers {
      if it.outline.contains(spot) { expected.push((index, expected.size)) }
    }

    expect depths_at(all, spot) == expected

    // A clean Heart shields a whole patch or none of it, so the same layers have to be over it all.
    for zone in all {
      for patch in zone.patches.filter(it => it.contains(spot)) {
        over = layers[..zone.layer].map(upper => upper.outline)
        expect over.all(outline => outline.contains(spot) == outline.contains(patch.center()))
      }
    }
  }
}
