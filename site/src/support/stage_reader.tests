// Reads back the paper and the marks that the stage draws, in the table's steps.
import test_tabs { BoundingBox, BrowserTab, css }
import ../paper/point { Point }
import ../paper/polygon { Bounds, Polygon }
import ./svg_shapes { read_shape }

pub const first_screen = Bounds.around([Point(-1_120_000, -1_120_000), Point(1_120_000, 1_120_000)])

pub fn numbers_in(text: Str) -> List<F64> {
  text.split(' ').list().filter_map(word => word.to_float())
}

// A number of steps, to the nearest ten thousand, in thousands.
pub fn thousands(steps: Str) -> F64 {
  ((steps.to_float() else panic("not a number")) / 1e4).round() * 10.0
}

pub fn attribute_of(tab: BrowserTab, selector: Str, name: Str) -> Text {
  tab.attribute(css(selector), name) else panic("it has no such attribute")
}

// The part of the table that an <svg> covers.
pub fn view_of(tab: BrowserTab, svg: Str) -> Bounds {
  [left, top, width, height] = numbers_in(attribute_of(tab, svg, "viewBox")) else panic("not a box")
  Bounds.around([Point.nearest(left, top), Point.nearest(left + width, top + height)])
}

// Where a mark's `translate` puts it.
pub fn place_of(tab: BrowserTab, selector: Str) -> Point {
  [x, y] = numbers_in(attribute_of(tab, selector, "transform").cut('(').1?.cut(')').0 else "")
    else panic("not a point")
  Point.nearest(x, y)
}

// The pointer is rounded to a pixel, so this asks where it went.
pub fn pointer_place(tab: BrowserTab) -> Point {
  [x, y] = ["cx", "cy"].filter_map(name => attribute_of(tab, ".key-cursor", name).to_int())
    else panic("not a point")
  Point(x, y)
}

// A layer as it's drawn: its outline on the flat flower, the matrix that moves it, and the id of
// the ink that it shows.
pub data DrawnLayer { outline: Polygon, matrix: List<F64>, ink: Text }

// The layers in an <svg>, from the top down.
pub fn layers_in(tab: BrowserTab, svg: Str) -> List<DrawnLayer> {
  List
    .filled_by(tab.count(css("{svg} .layer")), index => {
      layer = "{svg} .layer:nth-of-type({index + 1})"
      DrawnLayer {
        outline: read_shape(attribute_of(tab, "{layer} .face", "d")).polygons[0],
        matrix: numbers_in(attribute_of(tab, layer, "transform")[7..].cut(')').0),
        ink: attribute_of(tab, "{layer} .face ~ use", "href"),
      }
    })
    .reversed()
}

// Where a point of the flat flower is drawn.
pub fn DrawnLayer.moved(self, origin: Point) -> Point {
  [a, b, c, d, e, f] = @matrix else panic("not a matrix")
  (x, y) = (F64(origin.x), F64(origin.y))
  Point.nearest(a * x + c * y + e, b * x + d * y + f)
}

// The point of the flat flower that's drawn here.
pub fn DrawnLayer.origin_of(self, spot: Point) -> Point {
  [a, b, c, d, e, f] = @matrix else panic("not a matrix")
  (x, y, scale) = (F64(spot.x) - e, F64(spot.y) - f, a * d - b * c)
  Point.nearest((d * x - c * y) / scale, (a * y - b * x) / scale)
}

pub fn DrawnLayer.corners(self) -> List<Point> { @outline.corners.map(corner => @moved(corner)) }

// The corners of every layer in an <svg>, where their matrices put them.
pub fn paper_in(tab: BrowserTab, svg: Str) -> List<Point> {
  layers_in(tab, svg).flat_map(layer => layer.corners())
}

// The part of the table that's under a box of the window, when the stage shows `frame`.
pub fn ground_under(box: BoundingBox, stage: BoundingBox, frame: Bounds) -> Polygon {
  scale = F64(frame.right - frame.left) / stage.width
  corner = Point(frame.left, frame.top)
    .plus(Point.nearest(scale * (box.x - stage.x), scale * (box.y - stage.y)))
  Bounds.around([corner, corner.plus(Point.nearest(scale * box.width, scale * box.height))])
    .outline()
}

// The outline of each layer that's at rest, clockwise whichever way it faces.
pub fn resting_outlines(tab: BrowserTab) -> List<Polygon> {
  layers_in(tab, ".resting").map(layer => {
    outline = Polygon { corners: layer.corners() }
    if outline.area() > 0.0 { outline } else { Polygon { corners: outline.corners.reversed() } }
  })
}

// Whether no button, notice or count of layers lies over any of these outlines.
pub fn is_uncovered(tab: BrowserTab, outlines: [Polygon]) -> Bool {
  (stage, frame) = (tab.bounding_box(css(".resting")), view_of(tab, ".resting"))
  covers = tab.bounding_boxes(css("button, .readout, .toasts [data-kind]"))
    .map(box => ground_under(box, stage, frame))
  not covers.any(cover => outlines.any(outline => outline.overlaps(cover)))
}

// Whether an <svg> has paper, and all of that is inside it. A matrix is written to five places, so
// a corner that's read back can be some steps out.
pub fn holds_its_paper(tab: BrowserTab, svg: Str) -> Bool {
  (box, corners) = (view_of(tab, svg), paper_in(tab, svg))
  not corners.is_empty() and corners.all(corner => box.is_near(Bounds.around([corner]), 50))
}
