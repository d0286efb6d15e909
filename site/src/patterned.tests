// Reads back the pattern that the Ink step shows. Places are in thousands of steps.
import test_tabs { BrowserTab, css }
import ./drawn { attribute_of }
import ./ink/stroke { Color }
import ./inked { InkGroup, read_shape }
import ./paper/point { Point }

// One zone's ink, as it's written: its clip, its opacity, and the color and outline of each path.
pub data ZoneInk { clip: Text, opacity: Text, paths: List<(Text, Text)> }

// Batches that are drawn later lie on top, so their paths go after the others in the same zone.
pub fn pattern_ink(tab: BrowserTab) -> Map<Text, ZoneInk> {
  var found = Map<Text, ZoneInk>()
  for position in 1..=tab.count(css(".pattern > svg")) {
    batch = ".pattern > .ink:nth-of-type({position})"
    for zone in 1..=tab.count(css("{batch} > g")) {
      group = "{batch} > g:nth-of-type({zone})"
      id = attribute_of(tab, group, "clip-path")[4..].cut(')').0
      opacity = attribute_of(tab, group, "fill-opacity")
      edit ink = found.get_or_insert(id.cut('-').1 else "", ZoneInk {
        clip: attribute_of(tab, "{id} > path", "d"),
        opacity,
        paths: [],
      })

      expect ink.opacity == opacity
      for index in 1..=tab.count(css("{group} > path")) {
        path = "{group} > path:nth-of-type({index})"
        ink.paths.push((attribute_of(tab, path, "fill"), attribute_of(tab, path, "d")))
      }
    }
  }

  found
}

// The same for the stage, which has to be on the pond.
pub fn pond_ink(tab: BrowserTab) -> Map<Text, ZoneInk> {
  var found = Map<Text, ZoneInk>()
  for layer in 0..tab.count(css("#stage defs > g")) {
    for zone in 1..=tab.count(css("#ink-{layer} > g")) {
      group = "#ink-{layer} > g:nth-of-type({zone})"
      paths = List.filled_by(tab.count(css("{group} > path")), index => {
        path = "{group} > path:nth-of-type({index + 1})"
        (attribute_of(tab, path, "fill"), attribute_of(tab, path, "d"))
      })

      if paths.is_empty() { continue }
      id = attribute_of(tab, group, "clip-path")[4..].cut(')').0
      found[id.cut('-').1 else ""] = ZoneInk {
        clip: attribute_of(tab, "{id} > path", "d"),
        opacity: attribute_of(tab, group, "fill-opacity"),
        paths,
      }
    }
  }

  found
}

pub fn groups_of(ink: Map<Text, ZoneInk>) -> List<InkGroup> {
  ink.values().map(zone => InkGroup {
    clip: read_shape(zone.clip),
    opacity: zone.opacity.to_float() else panic("not a number"),
    paths: zone.paths.map(path => (path.0, read_shape(path.1))),
  })
}

// How dark the ink is at a point of the flat flower, or zero where there's none of this color.
pub fn darkness_at(groups: [InkGroup], at: Point, color: Color = :indigo) -> F64 {
  groups.first_where(
    group => group.clip.contains(at)
      and group.paths.any(path => path.0 == color.paint and path.1.contains(at))
  )?.opacity else 0.0
}

// Which of these places have ink of this color in the pattern.
pub fn inked_among(
  tab: BrowserTab,
  places: [(Int, Int)],
  color: Color = :indigo,
) -> List<(Int, Int)> {
  groups = groups_of(pattern_ink(tab))
  places.filter(((x, y)) => darkness_at(groups, Point(1000 * x, 1000 * y), color: color) > 0.0)
}

// Where the layers under the middle of a Lily's bud lie when it's open, from the top down.
pub const lily_middles: List<(Int, Int)> = [
  (-632, -365), (-632, 365), (0, 730), (632, 365), (632, -365), (0, -730), (0, 0),
]
