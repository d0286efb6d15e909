// The open flower with all its ink, as it will be on the pond.
import ../drawing/batches { batches_of }
import ../drawing/blots { ink_opacity }
import ../drawing/camera { Camera }
import ../drawing/shapes { outline_path }
import ../drawing/tints { tint_of }
import ../drawing/zone_ink { clip_of, paths_in }
import ../flower { Stain }
import ../paper/point { middle }
import ../paper/species { flower_radius }
import ../state/pointing
import ../state/preview
import ../state/work

const frame = Camera { center: middle, reach: flower_radius * 1.03 }

live folded = work.current.paper

// `children` are drawn over the ink, in the flat flower's steps.
pub view Pattern(children: view()) {
  <div class="pattern" role="img" aria-label="The pattern on the open flower">
    <BlankFlower/>
    // The switch changes every batch, so they start over and fill in one at a time.
    <AllInk key={work.current.keeps_heart_clean}/>
    if preview.draft is some(stain) { <Ink stains={[stain]}/> }
    // A finger leaves as soon as it lifts, so what it tapped stays picked out.
    <svg
      class="marks"
      viewBox={frame.view_box()}
      on.pointerdown={point_with(event)}
      on.pointermove={point_with(event)}
      on.pointerleave={if not event.touch and not event.pen { pointing.stop() }}
      on.pointercancel={pointing.stop()}
    >
      children()
    </svg>
  </div>
}

fn point_with(event: PointerEvent) {
  pointing.point_at(frame.point_at(event.x / event.width, event.y / event.height))
}

view BlankFlower() {
  <svg viewBox={frame.view_box()}>
    for position, zone in preview.zones.value key position {
      <clipPath id="pattern-{zone.layer}-{zone.depth}"><path d={clip_of(zone, @folded)}/></clipPath>
    }
    <path
      class="paper"
      d={outline_path(@folded.layers.map(layer => layer.flat_outline()))}
      stroke={tint_of(@folded.species).edge}
    />
  </svg>
}

view AllInk() {
  var shown = List<List<Frozen<Stain>>>()
  var shown_on = @folded

  // A flower's whole ink would stall the page, so each frame brings just one batch up to date.
  task catch_up {
    run while not preview.is_brush_first
    restart on @folded, preview.stains

    (stains, batches) = (preview.stains, batches_of(preview.stains))
    @shown.truncate(if @shown_on == @folded { batches.size } else { 0 })
    @shown_on = @folded
    for index, batch in batches {
      if index == @shown.size { @shown.push([]) }
      if @shown[index] == stains[batch.from..batch.to] { continue }
      @shown[index] = stains[batch.from..batch.to]
      _ = await Window.next_frame()
    }
  }

  for index, stains in @shown key index { <Ink stains={stains}/> }
}

view Ink(stains: [Frozen<Stain>]) {
  <svg class="ink" viewBox={frame.view_box()}>
    for position, zone in preview.zones.value key position {
      paths = paths_in(zone, stains)
      if paths.is_empty() { continue }
      <g clip-path="url(#pattern-{zone.layer}-{zone.depth})" fill-opacity={ink_opacity(zone.depth)}>
        for index, path in paths key index { <path d={path.outline} fill={path.fill}/> }
      </g>
    }
  </svg>
}
