// Works out which paper a fold takes with it. Paper can't tear or pass through itself, so whatever
// is joined to a lifted piece beyond the crease, or lies on top of one, is lifted too.
import ./crease { Crease }
import ./layer { Layer }
import ./polygon { Polygon }

// A crease, and the positions in the stack of the layers that are held to fold it.
pub data Fold { crease: Crease, held: List<Int> }

// The part of a layer that's beyond the crease. `index` is that layer's place in the stack.
data Piece { index: Int, layer: Layer, flat_outline: Polygon }

// The positions of the layers that a fold lifts, wholly or in part. `layers` has the top one first.
pub fn lifted_by(fold: Fold, layers: [Layer]) -> Set<Int> {
  pieces = pieces_beyond(fold.crease, layers)
  var waiting = fold.held.filter_map(index => pieces.find_where(piece => piece.index == index))
  var lifted = Set<Int>()
  while waiting.pop() is some(next) {
    piece = pieces[next]
    if lifted.has(piece.index) { continue }
    lifted.add(piece.index)
    for position, other in pieces {
      if not lifted.has(other.index) and piece.drags(other) { waiting.push(position) }
    }
  }

  lifted
}

fn pieces_beyond(crease: Crease, layers: [Layer]) -> List<Piece> {
  var pieces = List<Piece>()
  for index, whole in layers {
    outline = whole.outline.split(crease).far else continue
    piece = Layer { ..whole, outline }
    pieces.push(Piece { index, flat_outline: piece.flat_outline(), layer: piece })
  }

  pieces
}

fn Piece.drags(self, other: Piece) -> Bool { @lies_under(other) or @is_joined_to(other) }

fn Piece.lies_under(self, other: Piece) -> Bool {
  other.index < @index and other.layer.outline.overlaps(@layer.outline)
}

fn Piece.is_joined_to(self, other: Piece) -> Bool {
  if (@layer.part, other.layer.part) is (:petal(mine), :petal(theirs)) and mine != theirs {
    return false
  }

  @flat_outline.borders(other.flat_outline)
}
