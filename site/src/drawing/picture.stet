// The open flower as an SVG file.
import markup
import ../flower { Flower }
import ../ink/zones { Zone }
import ../paper/species { flower_radius }
import ./blots { ink_opacity }
import ./camera { whole_flower }
import ./shapes { outline_path }
import ./tints { cream, tint_of }
import ./zone_ink { clip_of, paths_in }

// It has no background, and shows the creases, so that it can be printed, cut out and folded.
pub fn picture_of(made: Flower) -> Html {
  tint = tint_of(made.paper.species)
  outline = outline_path(made.paper.layers.map(layer => layer.flat_outline()))
  ink = made.shown_zones().value.filter_map(zone => ink_in(zone, made))

  """
    <svg xmlns="http://www.w3.org/2000/svg" viewBox="{whole_flower.view_box()}" width="19cm" height="19cm">
    <radialGradient id="front" gradientUnits="userSpaceOnUse" cx="0" cy="0" r="{flower_radius}">
    <stop offset="0.4" stop-color="{cream}"/><stop offset="1" stop-color="{tint.blush}"/>
    </radialGradient>
    <path d="{outline}" fill="url(#front)" stroke="{tint.edge}" stroke-opacity="0.6" stroke-width="2600" stroke-linejoin="round"/>
    {ink}
    </svg>
    """
}

fn ink_in(zone: Zone, made: Flower) -> Html? {
  paths: List<Html> =
    paths_in(zone, made.stains).map(path => "<path d='{path.outline}' fill='{path.fill}'/>")
  if paths.is_empty() { return none }
  outline = clip_of(zone, made.paper)
  group: Html = """
    <clipPath id="zone-{zone.layer}-{zone.depth}"><path d="{outline}"/></clipPath>
    <g clip-path="url(#zone-{zone.layer}-{zone.depth})" fill-opacity="{ink_opacity(zone.depth)}">{paths}</g>
    """
  group
}
