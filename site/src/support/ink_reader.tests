// Reads back the ink of the stage, the pattern and the saved picture, all into the same shape.
import test_tabs { BrowserTab, css }
import ../ink/color { Color }
import ../paper/layer { unfolded }
import ../paper/paper { Paper }
import ../paper/point { Point }
import ./stage_reader { attribute_of }
import ./svg_shapes { Shape, read_shape }

pub data PaintedPath { fill: Text, shape: Shape }

// A <g> of ink. `zone` is its layer and its depth, as in "8-2".
pub data ZoneInk { zone: Text, clip: Shape, opacity: F64, paths: List<PaintedPath> }

// Batches that are drawn later lie on top, so their paths go after the others in the same zone.
pub fn pattern_ink(tab: BrowserTab) -> List<ZoneInk> {
  var found = Map<Text, ZoneInk>()
  for position in 1..=tab.count(css(".pattern > svg")) {
    for batch in ink_inside(tab, ".pattern > .ink:nth-of-type({position})", _ => true) {
      edit ink = found.get_or_insert(batch.zone, ZoneInk { ..batch, paths: [] })
      expect ink.opacity == batch.opacity
      ink.paths.extend(batch.paths)
    }
  }

  found.values().sorted_by(ink => ink.zone)
}

// The stage has to be on the pond, where all of its ink is drawn.
pub fn pond_ink(tab: BrowserTab) -> List<ZoneInk> {
  var found = List<ZoneInk>()
  for layer in 0..tab.count(css("#stage defs > g")) {
    found.extend(ink_inside(tab, "#ink-{layer}", _ => true))
  }

  found.filter(ink => not ink.paths.is_empty()).sorted_by(ink => ink.zone)
}

// Reading a page is slow, so this leaves out the zones whose clips aren't wanted.
pub fn ink_inside(tab: BrowserTab, parent: Str, is_wanted: fn(Shape) -> Bool) -> List<ZoneInk> {
  var found = List<ZoneInk>()
  for position in 1..=tab.count(css("{parent} > g")) {
    group = "{parent} > g:nth-of-type({position})"
    clip_id = attribute_of(tab, group, "clip-path")[4..].cut(')').0
    clip = read_shape(attribute_of(tab, "{clip_id} > path", "d"))
    if not is_wanted(clip) { continue }
    paths = List.filled_by(tab.count(css("{group} > path")), index => {
      path = "{group} > path:nth-of-type({index + 1})"
      PaintedPath {
        fill: attribute_of(tab, path, "fill"),
        shape: read_shape(attribute_of(tab, path, "d")),
      }
    })

    found.push(ZoneInk(clip_id, clip, attribute_of(tab, group, "fill-opacity"), paths))
  }

  found
}

pub fn picture_ink(file: Str) -> List<ZoneInk> {
  file.split_text("<clipPath ")[1..].map(part => {
    clip_id = between(part, `id="`, `"`)
    expect between(part, `clip-path="url(#`, ")") == clip_id
    clip = read_shape(between(part, `<path d="`, `"`))
    paths = between(part, "<g ", "</g>").split_text("<path ")[1..].map(path => PaintedPath {
      fill: between(path, "fill='", "'"),
      shape: read_shape(between(path, "d='", "'")),
    })

    ZoneInk(clip_id, clip, between(part, `fill-opacity="`, `"`), paths)
  })
}

fn between(text: Str, start: Str, end: Str) -> Str {
  (text.cut_text(start).1 else panic("it isn't there")).cut_text(end).0
}

fn ZoneInk.new(
  clip_id: Str,
  take clip: Shape,
  opacity: Str,
  take paths: List<PaintedPath>,
) -> ZoneInk {
  ZoneInk {
    zone: clip_id.cut('-').1 else panic("not a zone's clip"),
    clip,
    opacity: opacity.to_float() else panic("not a number"),
    paths,
  }
}

// How dark the ink is at a point of the flat flower, or zero where there's none of this color.
pub fn darkness_at(zones: [ZoneInk], at: Point, color: Color = :indigo) -> F64 {
  zones.first_where(
    ink => ink.clip.contains(at)
      and ink.paths.any(path => path.fill == color.paint and path.shape.contains(at))
  )?.opacity else 0.0
}

// Which of these places, in thousands of steps, have ink of this color.
pub fn inked_among(
  zones: [ZoneInk],
  places: [(Int, Int)],
  color: Color = :indigo,
) -> List<(Int, Int)> {
  places.filter(((x, y)) => darkness_at(zones, Point(1000 * x, 1000 * y), color: color) > 0.0)
}

// How dark the ink is on each layer that lay under a spot of the bud, from the top down, or zero
// where there's none. The flower has to be on the pond.
pub fn ink_under(tab: BrowserTab, sheet: Paper, spot: Point) -> List<F64> {
  var opacities = List<F64>()
  for index, layer in sheet.layers {
    if not layer.outline.contains(spot) { continue }
    origin = unfolded(spot, layer.hinges)
    inked = ink_inside(tab, "#ink-{index}", clip => clip.contains(origin))
      .first_where(ink => ink.paths.any(path => path.shape.contains(origin)))
    opacities.push(inked?.opacity else 0.0)
  }

  opacities
}
