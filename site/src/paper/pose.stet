// Where the layers lie when a flower is partly open.
import ./layer { Hinge, Layer }
import ./paper { Paper }
import ./polygon { Bounds, Polygon }

// The paper's layer at `index`, with just those of its hinges that are closed.
pub data Posed { key index: Size, hinges: List<Hinge> }

pub fn Posed.is_face_up(self) -> Bool { @hinges.size % 2 == 0 }

// The layers with only the first `closed` folds made, from the top down.
pub fn pose_of(sheet: Paper, closed: Size) -> List<Posed> {
  claim result.size == sheet.layers.size
  claim every posed in result {
    posed.index < sheet.layers.size
      and posed.hinges == sheet.layers[posed.index].hinges.filter(hinge => hinge.fold < closed)
  }

  // No layer goes missing, and so none is there twice.
  claim every index in 0..sheet.layers.size {
    any posed in result { posed.index == index }
  }

  // Folding the flower again puts each layer back where it was, and at the same height.
  claim if closed == sheet.folds.size {
    every height in 0..result.size {
      result[height].index == height and result[height].hinges == sheet.layers[height].hinges
    }
  }

  stacking(sheet, closed).map(index => Posed {
    index,
    hinges: sheet.layers[index].hinges.filter(hinge => hinge.fold < closed),
  })
}

// The outlines of these layers as they lie.
pub fn outlines_of(sheet: Paper, stack: [Posed]) -> List<Polygon> {
  stack.map(posed => {
    piece = sheet.layers[posed.index]
    Layer { ..piece, hinges: piece.hinges[posed.hinges.size..] }.flat_outline()
  })
}

pub fn bounds_of(sheet: Paper, stack: [Posed]) -> Bounds {
  Bounds.around(outlines_of(sheet, stack).flat_map(outline => outline.corners))
}

// Opening a fold turns its flap upside down. Nothing else lay on that flap when it was lifted, so
// it can stay on top.
fn stacking(sheet: Paper, closed: Size) -> List<Size> {
  claim result.size == sheet.layers.size
  claim every index in result { index < sheet.layers.size }
  claim every index in 0..sheet.layers.size { result.has(index) }
  claim if closed == sheet.folds.size {
    every height in 0..result.size { result[height] == height }
  }

  var order = List<Size>.filled_by(sheet.layers.size, index => index)
  for fold in reverse closed..sheet.folds.size {
    invariant every index in 0..sheet.layers.size { order.has(index) }

    var flap = List<Size>(), rest = List<Size>()
    for index in order {
      if sheet.layers[index].is_moved_by(fold) { flap.push(index) } else { rest.push(index) }
    }

    order = flap.reversed() + rest
  }

  order
}
