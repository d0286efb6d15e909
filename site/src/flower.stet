import ./ink/copies { InkCopy, copies_of, lies_beneath }
import ./ink/stroke { Stroke }
import ./ink/zones { Zone, zones_of }
import ./paper/flap { Fold }
import ./paper/paper { Paper, Refusal }
import ./paper/species { Species }

// A flower holds this much ink, which is enough to cross the bud about eighty times.
const max_dabs = 8000

// A stroke on the bud, and all that it left on the layers.
pub data Stain { stroke: Stroke, copies: List<InkCopy> }

// Folded paper and the ink in it. The large parts are frozen, so that Undo's steps share them.
pub type Flower {
  pub readonly paper: Paper,
  pub readonly stains: List<Frozen<Stain>> = [],
  pub readonly zones: Frozen<List<Zone>> = Frozen.of([]),
}
  // With every fold closed, every copy is beneath the stroke that made it.
  claim every stain in @stains {
    every print in stain.copies { lies_beneath(print, stain.stroke, @paper.layers) }
  }

pub fn Flower.new(kind: Species) -> Flower { Flower { paper: Paper(kind) } }

pub fn Flower.has_ink(self) -> Bool { not @stains.is_empty() }

pub fn Flower.dabs_left(self) -> Int { max_dabs - @stains.sum(stain => stain.stroke.dabs.size) }

// Ink sets the folds, since another would carry copies out from under their strokes.
pub fn Flower.fold(edit self, fold: Fold) {
  claim if fails { identical(self, old self) } else { @paper.folds == old @paper.folds + [fold] }

  if @has_ink() { fail Refusal.inked }
  @paper = @paper.folded(fold)
}

// A stroke that never touches the paper is ignored, and so is one that there's no ink left for.
pub fn Flower.draw(edit self, line: Stroke) {
  claim identical(@paper, old @paper)

  if line.dabs.size > @dabs_left() { return }
  if not line.dabs.any(dab => @paper.meets_circle(dab.at, line.brush.spread(dab.dwell))) { return }
  if not @has_ink() { @zones = Frozen.of(zones_of(@paper.layers)) }
  @stains.push(Frozen.of(Stain {
    stroke: line,
    copies: copies_of(line, @paper.layers, @zones.value),
  }))
}

pub fn Flower.wash(edit self) { self = Flower { paper: @paper } }
