// Reads back what the page draws, in the table's steps.
import test_tabs { BrowserTab, css }
import ./paper/point { Point }
import ./paper/polygon { Bounds }

pub fn numbers_in(text: Str) -> List<F64> {
  text.split(' ').list().filter_map(word => word.to_float())
}

pub fn attribute_of(tab: BrowserTab, selector: Str, name: Str) -> Text {
  tab.attribute(css(selector), name) else panic("it has no such attribute")
}

// The part of the table that an <svg> covers.
pub fn view_of(tab: BrowserTab, svg: Str) -> Bounds {
  [left, top, width, height] = numbers_in(attribute_of(tab, svg, "viewBox")) else panic("not a box")
  Bounds.around([Point.nearest(left, top), Point.nearest(left + width, top + height)])
}

// The corners of every layer in an <svg>, where their matrices put them.
pub fn paper_in(tab: BrowserTab, svg: Str) -> List<Point> {
  var corners = List<Point>()
  for position in 1..=tab.count(css("{svg} .layer")) {
    layer = "{svg} .layer:nth-of-type({position})"
    matrix = attribute_of(tab, layer, "transform")
    outline = attribute_of(tab, "{layer} .face", "d")
    [a, b, c, d, e, f] = numbers_in(matrix[7..].cut(')').0) else panic("not a matrix")
    for corner in outline[1..outline.size - 1].split('L') {
      [x, y] = numbers_in(corner) else panic("not a corner")
      corners.push(Point.nearest(a * x + c * y + e, b * x + d * y + f))
    }
  }

  corners
}

// Whether an <svg> has paper, and all of that is inside it. A matrix is written to five places, so
// a corner that's read back can be some steps out.
pub fn holds_its_paper(tab: BrowserTab, svg: Str) -> Bool {
  (box, corners) = (view_of(tab, svg), paper_in(tab, svg))
  not corners.is_empty() and corners.all(corner => box.is_near(Bounds.around([corner]), 50))
}
