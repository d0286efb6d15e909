import ../drawing/blots { bleed_path, ink_opacity, paint_path, surface_marks }
import ../drawing/shapes { outline_path }
import ../flower { Stain }
import ../ink/copies { Mark, find_copy }
import ../ink/stroke { Stroke }
import ../ink/zones { Zone }
import ../paper/paper { Paper }
import ../state/preview
import ../state/scene
import ../state/work

// Defines each layer's ink, as it lies on the flat flower, for that layer's drawings to use.
pub view InkOnLayers() {
  // Most of a closed bud's ink is out of sight, and leaving that out keeps drawing smooth.
  live is_sealed = scene.step != :float and scene.shown.rests_at(scene.fold_count)
  live all_zones = work.current.shown_zones()

  for layer in 0..work.current.paper.layers.size {
    <g id="ink-{layer}">
      for zone in @all_zones.value.filter(zone => zone.layer == layer) key zone.depth {
        if zone.depth == 0 or not @is_sealed { <InkInZone zone={zone}/> }
      }
    </g>
  }
}

view InkInZone(zone: Zone) {
  live layer = work.current.paper.layers.get(zone.layer)
  live outline = outline_path(zone.patches.filter_map(patch => @layer?.flattened(patch)))

  <clipPath id="zone-{zone.layer}-{zone.depth}"><path d={@outline}/></clipPath>
  <g clip-path="url(#zone-{zone.layer}-{zone.depth})" fill-opacity={ink_opacity(zone.depth)}>
    for position, stain in preview.stains_on_stage key position {
      if find_copy(stain.copies, zone) is some(index) {
        <Blots stain={stain} index={index}/>
      }
    }
  </g>
}

view Blots(stain: Frozen<Stain>, index: Size) {
  print = stain.copies.get(index) else return

  <Ink line={stain.stroke} marks={print.marks}/>
}

view Ink(line: Stroke, marks: [Mark]) {
  <path d={bleed_path(line.brush, marks)} fill={line.color.bleed}/>
  <path class="copy" d={paint_path(line.brush, marks)} fill={line.color.paint}/>
}

// The stroke that's still being drawn.
pub view DraftStroke(line: Stroke, sheet: Paper) {
  live inkable = if work.current.keeps_heart_clean {
    preview.zones.value.filter(zone => zone.depth == 0).flat_map(zone => zone.patches)
  } else {
    sheet.layers.map(layer => layer.outline)
  }

  live outline = outline_path(@inkable)

  <clipPath id="bud"><path d={@outline}/></clipPath>
  <g class="draft" fill-opacity={ink_opacity(0)} clip-path="url(#bud)">
    <Ink line={line} marks={surface_marks(line)}/>
  </g>
}
