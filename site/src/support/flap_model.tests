// A plain model of a swinging flap. It works out where the flap is in the air from the styles that
// the page gives its two faces, and checks that against the fold.
import test_tabs { BrowserTab, css }
import ../paper/layer { folded }
import ../paper/paper { Paper }
import ../paper/point { Point }
import ../paper/polygon { Bounds }
import ../paper/pose { pose_of }
import ./stage_reader { DrawnLayer, attribute_of, layers_in, numbers_in, view_of }

// A place on the table, and a height above it.
data Aloft { at: Point, height: F64 }

// An <svg> that shows `frame`, covers `place` on the table, and is turned about a line through
// `pivot`, whose direction is `axis`.
data Face {
  layers: List<DrawnLayer>,
  frame: Bounds,
  place: Bounds,
  pivot: Point,
  axis: (F64, F64),
  degrees: F64,
}

// The stage at one moment of a fold.
pub data Swing { resting: List<DrawnLayer>, lifting: Face, landing: Face }

pub fn Swing.on_stage(tab: BrowserTab) -> Swing {
  expect tab.count(css(".flap")) == 2 and view_of(tab, ".resting") == view_of(tab, "#surface")
  Swing {
    resting: layers_in(tab, ".resting"),
    lifting: read_face(tab, ".flap-shadow + .flap"),
    landing: read_face(tab, ".flap + .flap"),
  }
}

pub fn Swing.degrees(self) -> F64 { @lifting.degrees }

// Whether either face needs a larger drawing than the stage's.
pub fn Swing.is_wider_than(self, stage: Bounds) -> Bool {
  @lifting.frame != stage or @landing.frame != stage
}

fn read_face(tab: BrowserTab, svg: Str) -> Face {
  (stage, style) = (view_of(tab, "#surface"), attribute_of(tab, svg, "style"))
  [left, top, width, height] =
    ["left", "top", "width", "height"].flat_map(it => numbers_of(style, it)) else panic("not a box")
  place =
    Bounds.around([percent_of(stage, left, top), percent_of(stage, left + width, top + height)])
  [across, down] = numbers_of(style, "transform-origin") else panic("not a point")
  [x, y, z, degrees] = numbers_of(style, "transform") else panic("not a rotation")
  expect style.contains("transform: rotate3d(") and z == 0.0
  Face {
    layers: layers_in(tab, svg),
    frame: view_of(tab, svg),
    place,
    pivot: percent_of(place, across, down),
    axis: (x / x.hypot(y), y / x.hypot(y)),
    degrees,
  }
}

fn numbers_of(style: Str, property: Str) -> List<F64> {
  rules = style.split(';').list().map(rule => rule.trim())
  var value = Text(rules.filter_map(rule => rule.strip_prefix("{property}:"))[0])
  for unit in ["rotate3d(", "deg)", "%", ","] { value = value.replace(unit, "") }
  numbers_in(value)
}

fn percent_of(box: Bounds, across: F64, down: F64) -> Point {
  Point.nearest(
    F64(box.left) + F64(box.right - box.left) * across / 100.0,
    F64(box.top) + F64(box.bottom - box.top) * down / 100.0,
  )
}

// Where CSS puts a point of the drawing, before perspective.
fn Face.shown_at(self, point: Point) -> Aloft {
  flat = percent_of(
    @place,
    100.0 * F64(point.x - @frame.left) / F64(@frame.right - @frame.left),
    100.0 * F64(point.y - @frame.top) / F64(@frame.bottom - @frame.top),
  )
  (x, y, turn) = (F64(flat.x - @pivot.x), F64(flat.y - @pivot.y), @degrees.to_radians())
  along = (x * @axis.0 + y * @axis.1) * (1.0 - turn.cos())
  Aloft {
    at: @pivot.plus(
      Point.nearest(x * turn.cos() + along * @axis.0, y * turn.cos() + along * @axis.1)
    ),
    height: (@axis.0 * y - @axis.1 * x) * turn.sin(),
  }
}

// Checks that the stage shows this fold partly made, with all the earlier ones shut and all the
// later ones open. The flap has to be one rigid piece that's turning about its crease, so that it
// starts from where it lay and comes down where it will lie.
pub fn Swing.check(self, sheet: Paper, fold: Size) {
  before = pose_of(sheet, fold).map(posed => posed.index)
  flap = before.filter(index => sheet.layers[index].is_moved_by(fold))
  rest = before.filter(index => not flap.has(index))
  expect @resting.map(layer => layer.ink) == rest.map(index => "#ink-{index}")
  expect @lifting.layers.map(layer => layer.ink) == flap.map(index => "#ink-{index}")
  expect @landing.layers.map(layer => layer.ink) == flap.reversed().map(index => "#ink-{index}")

  for height, index in rest {
    expect_corners(sheet, index, fold, 0.0, @resting[height].corners()
      .map(at => Aloft { at, height: 0.0 }))
  }

  expect 0.0 <= @degrees() <= 180.0
  for height, index in flap {
    for (face, position) in [(@lifting, height), (@landing, flap.size - 1 - height)] {
      expect_corners(
        sheet,
        index,
        fold,
        @degrees(),
        face.layers[position].corners().map(at => face.shown_at(at)),
      )
    }
  }
}

// A hair is 150 steps, and a matrix that's read back is out by less than that.
fn expect_corners(sheet: Paper, index: Size, fold: Size, degrees: F64, shown: [Aloft]) {
  (piece, crease, turn) = (sheet.layers[index], sheet.folds[fold].crease, degrees.to_radians())
  corners = piece.flat_outline().corners
  expect shown.size == corners.size
  for position, corner in corners {
    start = folded(corner, piece.hinges.filter(hinge => hinge.fold < fold))
    at = start.toward(crease.mirror(start), (1.0 - turn.cos()) / 2.0)
    expect shown[position].at.distance_to(at) < 150.0
    expect shown[position].height.is_near(crease.distance_to(start) * turn.sin(), 150.0)
  }
}
