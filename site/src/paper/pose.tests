import random
import ./layer { Part, unfolded }
import ./point { Point }
import ./samples { Step, crumpled, is_on_an_edge }
import ./species { Species }

fn stack_when_opened(sheet: Paper, closed: Size, spot: Point) -> List<(Part, List<Hinge>)> {
  pose_of(sheet, closed)
    .filter(it => sheet.layers[it.index].flat_outline().contains(unfolded(spot, it.hinges)))
    .map(it => (sheet.layers[it.index].part, it.hinges))
}

test "opening a flower retraces every stack that folding it made" (
  kind: Species,
  steps: List<Step>,
  seed: u32,
) {
  set_time_limit(120s)
  finished = crumpled(kind, steps)
  var earlier = Paper(kind), dice = random.new(seed)
  for closed, fold in finished.folds {
    for _ in 0..5 {
      spot = Point.polar(dice.float() * 360.0, dice.float() * 600_000.0)
      if is_on_an_edge(earlier.layers, spot) { continue }
      stack = earlier.layers.filter(it => it.outline.contains(spot)).map(it => (it.part, it.hinges))
      expect stack_when_opened(finished, closed, spot) == stack
    }

    earlier = earlier.folded(fold)
  }
}
