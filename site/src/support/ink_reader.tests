// Reads back the ink of the stage, the pattern and the saved picture.
import test_tabs { BrowserTab, css }
import ../ink/stroke { Color }
import ../paper/layer { unfolded }
import ../paper/paper { Paper }
import ../paper/point { Point }
import ./stage_reader { attribute_of }
import ./svg_shapes { Shape, read_shape }

// A <g> of ink. Each of its paths has a color and a shape.
pub data InkGroup { clip: Shape, opacity: F64, paths: List<(Text, Shape)> }

fn between(text: Str, start: Str, end: Str) -> Str {
  (text.cut_text(start).1 else panic("it isn't there")).cut_text(end).0
}

pub fn read_picture(file: Str) -> List<InkGroup> {
  file.split_text("<clipPath ")[1..].map(part => {
    expect between(part, `clip-path="url(#`, ")") == between(part, `id="`, `"`)
    InkGroup {
      clip: read_shape(between(part, `<path d="`, `"`)),
      opacity: between(part, `fill-opacity="`, `"`).to_float() else panic("not a number"),
      paths: between(part, "<g ", "</g>")
        .split_text("<path ")[1..]
        .map(path => (Text(between(path, "fill='", "'")), read_shape(between(path, "d='", "'")))),
    }
  })
}

// The groups of ink in the element with this id. Reading is slow, so it leaves out those that are
// clipped away from all of these points.
pub fn groups_in(tab: BrowserTab, id: Str, points: [Point]) -> List<InkGroup> {
  var groups = List<InkGroup>()
  for position in 1..=tab.count(css("{id} > g")) {
    group = "{id} > g:nth-of-type({position})"
    clip_id = attribute_of(tab, group, "clip-path")[4..].cut(')').0
    clip = read_shape(attribute_of(tab, "{clip_id} > path", "d"))
    if not points.any(point => clip.contains(point)) { continue }
    paths = List.filled_by(tab.count(css("{group} > path")), index => {
      path = "{group} > path:nth-of-type({index + 1})"
      (attribute_of(tab, path, "fill"), read_shape(attribute_of(tab, path, "d")))
    })

    groups.push(InkGroup {
      clip,
      opacity: attribute_of(tab, group, "fill-opacity").to_float() else panic("not a number"),
      paths,
    })
  }

  groups
}

// How dark the ink is on each layer that lay under a spot of the bud, from the top down, or zero
// where there's none. The flower has to be on the pond, where all of its ink is drawn.
pub fn ink_under(tab: BrowserTab, sheet: Paper, spot: Point) -> List<F64> {
  var opacities = List<F64>()
  for index, layer in sheet.layers {
    if not layer.outline.contains(spot) { continue }
    origin = unfolded(spot, layer.hinges)
    inked = groups_in(tab, "#ink-{index}", [origin])
      .first_where(group => group.paths.any(path => path.1.contains(origin)))
    opacities.push(inked?.opacity else 0.0)
  }

  opacities
}

// One zone's ink, as it's written: its clip, its opacity, and the color and outline of each path.
pub data ZoneInk { clip: Text, opacity: Text, paths: List<(Text, Text)> }

// Batches that are drawn later lie on top, so their paths go after the others in the same zone.
pub fn pattern_ink(tab: BrowserTab) -> Map<Text, ZoneInk> {
  var found = Map<Text, ZoneInk>()
  for position in 1..=tab.count(css(".pattern > svg")) {
    batch = ".pattern > .ink:nth-of-type({position})"
    for zone in 1..=tab.count(css("{batch} > g")) {
      group = "{batch} > g:nth-of-type({zone})"
      id = attribute_of(tab, group, "clip-path")[4..].cut(')').0
      opacity = attribute_of(tab, group, "fill-opacity")
      edit ink = found.get_or_insert(id.cut('-').1 else "", ZoneInk {
        clip: attribute_of(tab, "{id} > path", "d"),
        opacity,
        paths: [],
      })

      expect ink.opacity == opacity
      for index in 1..=tab.count(css("{group} > path")) {
        path = "{group} > path:nth-of-type({index})"
        ink.paths.push((attribute_of(tab, path, "fill"), attribute_of(tab, path, "d")))
      }
    }
  }

  found
}

// The same for the stage, which has to be on the pond.
pub fn pond_ink(tab: BrowserTab) -> Map<Text, ZoneInk> {
  var found = Map<Text, ZoneInk>()
  for layer in 0..tab.count(css("#stage defs > g")) {
    for zone in 1..=tab.count(css("#ink-{layer} > g")) {
      group = "#ink-{layer} > g:nth-of-type({zone})"
      paths = List.filled_by(tab.count(css("{group} > path")), index => {
        path = "{group} > path:nth-of-type({index + 1})"
        (attribute_of(tab, path, "fill"), attribute_of(tab, path, "d"))
      })

      if paths.is_empty() { continue }
      id = attribute_of(tab, group, "clip-path")[4..].cut(')').0
      found[id.cut('-').1 else ""] = ZoneInk {
        clip: attribute_of(tab, "{id} > path", "d"),
        opacity: attribute_of(tab, group, "fill-opacity"),
        paths,
      }
    }
  }

  found
}

pub fn groups_of(ink: Map<Text, ZoneInk>) -> List<InkGroup> {
  ink.values().map(zone => InkGroup {
    clip: read_shape(zone.clip),
    opacity: zone.opacity.to_float() else panic("not a number"),
    paths: zone.paths.map(path => (path.0, read_shape(path.1))),
  })
}

// How dark the ink is at a point of the flat flower, or zero where there's none of this color.
pub fn darkness_at(groups: [InkGroup], at: Point, color: Color = :indigo) -> F64 {
  groups.first_where(
    group => group.clip.contains(at)
      and group.paths.any(path => path.0 == color.paint and path.1.contains(at))
  )?.opacity else 0.0
}

// Which of these places, in thousands of steps, have ink of this color in the pattern.
pub fn inked_among(
  tab: BrowserTab,
  places: [(Int, Int)],
  color: Color = :indigo,
) -> List<(Int, Int)> {
  groups = groups_of(pattern_ink(tab))
  places.filter(((x, y)) => darkness_at(groups, Point(1000 * x, 1000 * y), color: color) > 0.0)
}

// Where the layers under the middle of a Lily's bud lie when it's open, from the top down.
pub const lily_middles: List<(Int, Int)> = [
  (-632, -365), (-632, 365), (0, 730), (632, 365), (632, -365), (0, -730), (0, 0),
]
