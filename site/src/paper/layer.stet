import ./crease { Crease, mirroring_twice_changes_nothing }
import ./point { Place, Point }
import ./polygon { Polygon }

// A part of the flat flower. Petals are counted clockwise from the top, starting at zero.
pub type Part = heart | petal(Int)

pub fn Part.label(self) -> Text {
  match self {
    :heart => "Heart"
    :petal(index) => "Petal {index + 1}"
  }
}

// A fold that turned a layer over. `fold` is its position among all of the paper's folds.
pub data Hinge { fold: Size, crease: Crease }

// A piece of paper that no crease crosses. `outline` is where it lies with every fold closed, and
// `hinges` are the folds that brought it there, oldest first.
pub data Layer { part: Part, outline: Polygon, hinges: List<Hinge> = [] }

pub fn Layer.is_face_up(self) -> Bool { @hinges.size % 2 == 0 }

pub fn Layer.is_moved_by(self, fold: Size) -> Bool { @hinges.any(hinge => hinge.fold == fold) }

pub fn Layer.flat_outline(self) -> Polygon { @flattened(@outline) }

// Where a patch of this layer lies when the flower is flat.
pub fn Layer.flattened(self, patch: Polygon) -> Polygon {
  corners = patch.corners.map(corner => unfolded(corner, @hinges))
  Polygon { corners: if @is_face_up() { corners } else { corners.reversed() } }
}

pub fn Layer.turned_over(self, hinge: Hinge) -> Layer {
  claim result.part == @part and result.hinges == @hinges + [hinge]
  claim result.is_face_up() != @is_face_up()

  Layer { part: @part, outline: @outline.mirrored(hinge.crease), hinges: @hinges + [hinge] }
}

// Where these folds, made in order, carry a place on the flat flower.
pub spec fn carried(place: Place, hinges: [Hinge]) -> Place {
  last = hinges.last() else return place
  last.crease.image(carried(place, hinges[..hinges.size - 1]))
}

pub fn folded(point: Point, hinges: [Hinge]) -> Point {
  claim result.place() == carried(point.place(), hinges)

  last = hinges.last() else return point
  last.crease.mirror(folded(point, hinges[..hinges.size - 1]))
}

// The point on the flat flower that these folds carry to this one.
pub fn unfolded(point: Point, hinges: [Hinge]) -> Point {
  claim carried(result.place(), hinges) == point.place()

  last = hinges.last() else return point
  proof mirroring_twice_changes_nothing(last.crease, point.place())
  unfolded(last.crease.mirror(point), hinges[..hinges.size - 1])
}
