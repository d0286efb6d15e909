// Reads back what the page draws, in the table's steps.
import test_tabs { BrowserTab, css }
import ./inked { read_shape }
import ./paper/point { Point }
import ./paper/polygon { Bounds, Polygon }

pub fn numbers_in(text: Str) -> List<F64> {
  text.split(' ').list().filter_map(word => word.to_float())
}

pub fn attribute_of(tab: BrowserTab, selector: Str, name: Str) -> Text {
  tab.attribute(css(selector), name) else panic("it has no such attribute")
}

// The part of the table that an <svg> covers.
pub fn view_of(tab: BrowserTab, svg: Str) -> Bounds {
  [left, top, width, height] = numbers_in(attribute_of(tab, svg, "viewBox")) else panic("not a box")
  Bounds.around([Point.nearest(left, top), Point.nearest(left + width, top + height)])
}

// A layer as it's drawn: its outline on the flat flower, the matrix that moves it, and the id of
// the ink that it shows.
pub data DrawnLayer { outline: Polygon, matrix: List<F64>, ink: Text }

// The layers in an <svg>, from the top down.
pub fn layers_in(tab: BrowserTab, svg: Str) -> List<DrawnLayer> {
  List
    .filled_by(tab.count(css("{svg} .layer")), index => {
      layer = "{svg} .layer:nth-of-type({index + 1})"
      DrawnLayer {
        outline: read_shape(attribute_of(tab, "{layer} .face", "d")).polygons[0],
        matrix: numbers_in(attribute_of(tab, layer, "transform")[7..].cut(')').0),
        ink: attribute_of(tab, "{layer} .face ~ use", "href"),
      }
    })
    .reversed()
}

// Where a point of the flat flower is drawn.
pub fn DrawnLayer.moved(self, origin: Point) -> Point {
  [a, b, c, d, e, f] = @matrix else panic("not a matrix")
  (x, y) = (F64(origin.x), F64(origin.y))
  Point.nearest(a * x + c * y + e, b * x + d * y + f)
}

// The point of the flat flower that's drawn here.
pub fn DrawnLayer.origin_of(self, spot: Point) -> Point {
  [a, b, c, d, e, f] = @matrix else panic("not a matrix")
  (x, y, scale) = (F64(spot.x) - e, F64(spot.y) - f, a * d - b * c)
  Point.nearest((d * x - c * y) / scale, (a * y - b * x) / scale)
}

pub fn DrawnLayer.corners(self) -> List<Point> { @outline.corners.map(corner => @moved(corner)) }

// The corners of every layer in an <svg>, where their matrices put them.
pub fn paper_in(tab: BrowserTab, svg: Str) -> List<Point> {
  layers_in(tab, svg).flat_map(layer => layer.corners())
}

// Whether an <svg> has paper, and all of that is inside it. A matrix is written to five places, so
// a corner that's read back can be some steps out.
pub fn holds_its_paper(tab: BrowserTab, svg: Str) -> Bool {
  (box, corners) = (view_of(tab, svg), paper_in(tab, svg))
  not corners.is_empty() and corners.all(corner => box.is_near(Bounds.around([corner]), 50))
}
