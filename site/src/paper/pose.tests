import random
import ../support/sample_papers { Sample, is_on_an_edge, largest, spot_on }
import ./layer { Part, unfolded }
import ./point { Point }

fn stack_when_opened(sheet: Paper, closed: Size, spot: Point) -> List<(Part, List<Hinge>)> {
  pose_of(sheet, closed)
    .filter(it => sheet.layers[it.index].flat_outline().contains(unfolded(spot, it.hinges)))
    .map(it => (sheet.layers[it.index].part, it.hinges))
}

test "opening a flower retraces every stack that folding it made" (sample: Sample, seed: u32) {
  set_time_limit(120s)
  retrace(sample.paper(), seed)
}

test "it retraces those of the largest flowers too" {
  set_time_limit(120s)
  retrace(each(largest).paper(), 1)
}

fn retrace(finished: Paper, seed: Int) {
  var earlier = Paper(finished.species), dice = random.new(seed)
  for closed, fold in finished.folds {
    for _ in 0..5 {
      anywhere = Point.polar(dice.float() * 360.0, dice.float() * 600_000.0)
      for spot in [anywhere, spot_on(earlier.layers, edit dice)] {
        if is_on_an_edge(earlier.layers, spot) { continue }
        stack =
          earlier.layers.filter(it => it.outline.contains(spot)).map(it => (it.part, it.hinges))
        expect stack_when_opened(finished, closed, spot) == stack
      }
    }

    earlier = earlier.folded(fold)
  }
}
