import ./ink/copies { InkCopy, are_apart, copies_of, leaves_nothing_out, lies_beneath }
import ./ink/soak { meets_the_heart }
import ./ink/stroke { Stroke, is_squeezed }
import ./ink/zones { Zone, are_distinct, is_left_of, zones_of }
import ./paper/flap { Fold }
import ./paper/layer { Part }
import ./paper/paper { Paper, Refusal }
import ./paper/species { Species }

// A flower holds this much ink, which is enough to cross the bud about eighty times.
pub const max_dabs = 8000

// A stroke on the bud, and all that it left on the layers.
pub data Stain { stroke: Stroke, copies: List<InkCopy> }

// Folded paper and the ink in it. The large parts are frozen, so that Undo's steps share them.
pub type Flower {
  pub readonly paper: Paper,
  pub readonly stains: List<Frozen<Stain>> = [],
  pub readonly zones: Frozen<List<Zone>> = Frozen.of([]),

  // A finished stroke is wet until it's dried. All the ink is dried at once, so the wet strokes are
  // always the last ones.
  pub readonly wet_count: Size = 0,

  // This only hides ink. The stains are the same either way, so switching it off loses nothing.
  pub readonly keeps_heart_clean: Bool = false,
}
  claim @wet_count <= @stains.size

  // With every fold closed, every copy is beneath the stroke that made it.
  claim every stain in @stains {
    every print in stain.copies { lies_beneath(print, stain.stroke, @paper.layers) }
  }

  // The zones are those of the paper as it's folded now, and no stroke has missed one.
  claim @stains.is_empty() or @zones.value == zones_of(@paper.layers)
  claim are_distinct(@zones.value)
  claim every stain in @stains { leaves_nothing_out(stain.copies, stain.stroke, @zones.value) }
  claim every stain in @stains { are_apart(stain.copies) }
  claim @stains.sum(stain => stain.stroke.dabs.size) <= 8000

pub fn Flower.new(kind: Species) -> Flower { Flower { paper: Paper(kind) } }

pub fn Flower.has_ink(self) -> Bool { not @stains.is_empty() }

pub fn Flower.dabs_left(self) -> Int { max_dabs - @stains.sum(stain => stain.stroke.dabs.size) }

// Ink sets the folds, since another would carry copies out from under their strokes.
pub fn Flower.fold(edit self, fold: Fold) {
  claim if not (old @stains).is_empty() { fails }
  claim if fails { identical(self, old self) } else { @paper.folds == old @paper.folds + [fold] }
  claim @paper.species == old @paper.species and @keeps_heart_clean == old @keeps_heart_clean

  if @has_ink() { fail Refusal.inked }
  @paper = @paper.folded(fold)
}

// Zones are slow to cut, so a flower has none until it's about to be inked.
pub fn Flower.with_zones(self) -> Flower {
  claim result.zones.value == zones_of(@paper.layers)

  if @has_ink() {
    self
  } else {
    Flower { ..copy self, zones: Frozen.of(zones_of(@paper.layers)) }
  }
}

// The zones, or the parts of them, where ink shows. Every drawing of ink is clipped to these.
pub fn Flower.shown_zones(self) -> Frozen<List<Zone>> {
  claim @shows_just(result.value)

  // A clean Heart has nowhere for ink to be drawn.
  claim if @keeps_heart_clean {
    every zone in result.value { @paper.layers.get(zone.layer)?.part != Part.heart }
  }

  if not @keeps_heart_clean { return @zones }
  left = @zones.value.map(zone => zone.unshielded(@paper.layers))
  Frozen.of(left.filter(zone => not zone.patches.is_empty()))
}

pub spec fn Flower.shows_just(self, shown: [Zone]) -> Bool {
  if not @keeps_heart_clean { return shown == @zones.value }
  (every left in shown {
    any whole in @zones.value { is_left_of(left, whole, @paper.layers) }
  })
    and every whole in @zones.value {
      (any left in shown { is_left_of(left, whole, @paper.layers) })
        or every patch in whole.patches {
          meets_the_heart(@paper.layers, whole.layer, patch.center())
        }
    }
}

// What a stroke would leave in the flower's zones. The pattern shows this while it's being drawn.
pub fn Flower.stain_of(self, line: Stroke) -> Frozen<Stain> {
  Frozen.of(Stain { stroke: line, copies: copies_of(line, @paper.layers, @zones.value) })
}

// A stroke that never touches the paper is ignored, and so is one that there's no ink left for.
pub fn Flower.draw(edit self, line: Stroke) {
  spec is_kept = (old @stains).sum(stain => stain.stroke.dabs.size) + line.dabs.size <= 8000
    and any dab in line.dabs {
      (old @paper).meets_circle(dab.at, line.brush.spread(dab.dwell))
    }

  claim identical(@paper, old @paper) and @keeps_heart_clean == old @keeps_heart_clean
  claim @stains.map(stain => stain.stroke)
    == old @stains.map(stain => stain.stroke) + (if is_kept { [line] } else { [] })
  claim @wet_count == old @wet_count + (if is_kept { 1 } else { 0 })
  claim if is_kept {
    @stains == old @stains + [(old self).with_zones().stain_of(line)]
  }

  if line.dabs.size > @dabs_left() { return }
  if not line.dabs.any(dab => @paper.meets_circle(dab.at, line.brush.spread(dab.dwell))) { return }
  self = @with_zones()
  @stains.push(@stain_of(line))
  @wet_count += 1
}

pub fn Flower.dry_count(self) -> Size { @stains.size - @wet_count }

pub fn Flower.wet_stains(self) -> [Frozen<Stain>] { @stains[@dry_count()..] }

// Soaks every wet stroke for this many more milliseconds.
pub fn Flower.squeeze(edit self, time: Size) {
  claim is_squeezed_flower(old self, self, time)
  claim @dabs_left() == old @dabs_left()
  claim every index, stain in @stains { stain == (old self).squeezed_stain(index, time) }

  @stains = List.filled_by(@stains.size, index => @squeezed_stain(index, time))
}

// What a squeeze would make of one stain. The pattern shows this while the squeeze goes on.
pub fn Flower.squeezed_stain(self, index: Size, time: Size) -> Frozen<Stain> {
  require index < @stains.size

  if index < @dry_count() { return @stains[index] }
  @stain_of(@stains[index].stroke.squeezed(time))
}

// Whether the wet strokes have soaked for this much longer, and nothing else has changed.
pub spec fn is_squeezed_flower(before: Flower, after: Flower, time: Int) -> Bool {
  identical(after.paper, before.paper)
    and identical(after.zones, before.zones)
    and after.wet_count == before.wet_count
    and after.keeps_heart_clean == before.keeps_heart_clean
    and after.stains.size == before.stains.size
    and every index, stain in before.stains {
      if index < before.stains.size - before.wet_count {
        identical(after.stains[index], stain)
      } else {
        is_squeezed(stain.stroke, after.stains[index].stroke, time)
      }
    }
}

pub fn Flower.dry(edit self) {
  claim @wet_count == 0
  claim identical(@paper, old @paper) and identical(@zones, old @zones)
  claim identical(@stains, old @stains) and @keeps_heart_clean == old @keeps_heart_clean

  @wet_count = 0
}

pub fn Flower.wash(edit self) {
  claim @stains.is_empty() and identical(@paper, old @paper)
  claim @keeps_heart_clean == old @keeps_heart_clean

  self = Flower { paper: @paper, keeps_heart_clean: @keeps_heart_clean }
}

pub fn Flower.keep_heart_clean(edit self, is_on: Bool) {
  claim @keeps_heart_clean == is_on and are_alike(self, old self)

  @keeps_heart_clean = is_on
}

// Whether two flowers are the same in all but their switches.
pub spec fn are_alike(one: Flower, other: Flower) -> Bool {
  identical(one.paper, other.paper)
    and identical(one.stains, other.stains)
    and identical(one.zones, other.zones)
    and one.wet_count == other.wet_count
}

pub proof fn switching_back_changes_nothing(made: Flower, is_on: Bool) {
  claim identical(switched(switched(made, is_on), made.keeps_heart_clean), made)
}

spec fn switched(made: Flower, is_on: Bool) -> Flower {
  var after = made
  after.keep_heart_clean(is_on)
  after
}

// A flower without the copies of its wet ink, for Undo to keep. Each squeeze makes those afresh, so
// its steps couldn't share them, and on a full flower they take tens of megabytes.
pub type PackedFlower { dry: Flower, wet: List<Stroke> }
  claim @wet.is_empty() or @dry.zones.value == zones_of(@dry.paper.layers)
  claim @dry.stains.sum(stain => stain.stroke.dabs.size) + @wet.sum(line => line.dabs.size) <= 8000

pub fn Flower.packed(self) -> PackedFlower {
  claim identical(result.dry.paper, @paper) and result.dry.stains == @stains[..@dry_count()]
  claim result.wet == @stains[@dry_count()..].map(stain => stain.stroke)
  claim result.dry.keeps_heart_clean == @keeps_heart_clean

  PackedFlower {
    dry: Flower {
      paper: @paper,
      zones: @zones,
      stains: @stains[..@dry_count()],
      keeps_heart_clean: @keeps_heart_clean,
    },
    wet: @stains[@dry_count()..].map(stain => stain.stroke),
  }
}

// To save time, it shares whichever stains `like` already has.
pub fn PackedFlower.unpacked(self, like: Flower) -> Flower {
  claim identical(result.paper, @dry.paper) and result.wet_count == @wet.size
  claim result.stains.map(stain => stain.stroke) == @dry.stains.map(stain => stain.stroke) + @wet
  claim result.keeps_heart_clean == @dry.keeps_heart_clean

  is_same_paper = like.paper == @dry.paper
  wet = List.filled_by(@wet.size, index => {
    known = like.stains.get(@dry.stains.size + index)
    if is_same_paper and known is some(stain) and stain.stroke == @wet[index] { return stain }
    @dry.stain_of(@wet[index])
  })

  Flower { ..@dry, stains: @dry.stains + wet, wet_count: wet.size }
}
