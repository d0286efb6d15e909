// The open flower as an SVG file.
import markup
import ../flower { Flower }
import ../ink/copies { find_copy }
import ../ink/zones { Zone }
import ../paper/species { flower_radius }
import ./blots { bleed_path, ink_opacity, paint_path }
import ./camera { whole_flower }
import ./shapes { outline_path }
import ./tints { cream, tint_of }

// It has no background, and shows the creases, so that it can be printed, cut out and folded.
pub fn picture_of(made: Flower) -> Html {
  tint = tint_of(made.paper.species)
  outline = outline_path(made.paper.layers.map(layer => layer.flat_outline()))
  ink = made.zones.value.filter_map(zone => ink_in(zone, made))

  """
    <svg xmlns="http://www.w3.org/2000/svg" viewBox="{whole_flower.view_box()}" width="19cm" height="19cm">
    <radialGradient id="front" gradientUnits="userSpaceOnUse" cx="0" cy="0" r="{flower_radius}">
    <stop offset="0.4" stop-color="{cream}"/><stop offset="1" stop-color="{tint.blush}"/>
    </radialGradient>
    <path d="{outline}" fill="url(#front)" stroke="{tint.edge}" stroke-opacity="0.6" stroke-width="2600" stroke-linejoin="round"/>
    {ink}
    </svg>
    """
}

fn ink_in(zone: Zone, made: Flower) -> Html? {
  var paths = List<Html>()
  for stain in made.stains {
    index = find_copy(stain.copies, zone) else continue
    (line, print) = (stain.stroke, stain.copies[index])
    paths.push("<path d='{bleed_path(line.brush, print.marks)}' fill='{line.color.bleed}'/>")
    paths.push("<path d='{paint_path(line.brush, print.marks)}' fill='{line.color.paint}'/>")
  }

  if paths.is_empty() { return none }
  outline = outline_path(zone.patches.map(patch => made.paper.layers[zone.layer].flattened(patch)))
  group: Html = """
    <clipPath id="zone-{zone.layer}-{zone.depth}"><path d="{outline}"/></clipPath>
    <g clip-path="url(#zone-{zone.layer}-{zone.depth})" fill-opacity="{ink_opacity(zone.depth)}">{paths}</g>
    """
  group
}
