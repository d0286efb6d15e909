// Ink for tests to put on any paper.
import random
import ../flower { Flower }
import ../ink/brush { Brush }
import ../ink/color { Color }
import ../ink/draft { DraftLine }
import ../ink/soak { Dwell }
import ../ink/stroke { Dab, Stroke }
import ../paper/layer { Layer }
import ../paper/paper { Paper }
import ../paper/point { Point }
import ../recipe { Recipe }
import ./sample_papers { is_on_an_edge, spot_on }

// This paper with these strokes on it, of which the last `wet_count` are wet.
pub fn inked(sheet: Paper, strokes: [Stroke], wet_count: Size) -> Flower {
  Recipe { kind: sheet.species, folds: sheet.folds, strokes, wet_count }.follow()
    else panic("its folds were made once")
}

// A straight line from the middle, whose dabs have soaked for these times.
pub fn line_of(dwells: [Dwell]) -> Stroke {
  dabs = List.filled_by(dwells.size, dab => Dab { at: Point(8000 * dab, 0), dwell: dwells[dab] })
  Stroke { color: :indigo, brush: :medium, dabs }
}

// A stroke of each brush and in its own color, which wanders over the paper and pauses here and
// there. The first starts where the stack is thick, and rests until it's through every layer.
pub fn scribbles(layers: [Layer], seed: Int) -> List<Stroke> {
  var dice = random.new(seed), lines = List<Stroke>()
  starts = List
    .filled_by(40, _ => spot_on(layers, edit dice))
    .filter(spot => not is_on_an_edge(layers, spot))
    .sorted_by(spot => -layers.count(layer => layer.outline.contains(spot)))
  for index, brush in Brush.all {
    start = if index == 0 { starts[0] } else { spot_on(layers, edit dice) }
    var line = DraftLine(Color.all[index], brush, start)
    if index == 0 { line.linger(start, 60_000_000) }
    for _ in 0..4 {
      line.extend_to(spot_on(layers, edit dice), line.stroke().dabs.size + 14)
      pause = dice.below([100, 600, 4000][dice.below(3)])
      line.linger(line.stroke().tip().at, 1000 * pause)
    }

    lines.push(line.stroke())
  }

  lines
}

// Eighty strokes of a hundred dabs, which is all that a flower holds.
pub fn all_the_ink(layers: [Layer]) -> List<Stroke> {
  var dice = random.new(1), lines = List<Stroke>()
  for index in 0..80 {
    var drawn = DraftLine(Color.all[index % 6], Brush.all[index % 3], spot_on(layers, edit dice))
    while drawn.stroke().dabs.size < 100 { drawn.extend_to(spot_on(layers, edit dice), 100) }
    var line = drawn.stroke()
    for edit dab in line.dabs { dab.dwell = 2000 }
    lines.push(line)
  }

  lines
}
