// The layers under the pointer: where each came from, which way it faces and whether it's wet.
import ../drawing/camera { whole_flower }
import ../drawing/shapes { outline_path }
import ../drawing/tints { cream, tint_of }
import ../ink/core { core_at, core_through }
import ../ink/soak { darkness }
import ../state/hand
import ../state/inking
import ../state/squeezing
import ../state/work

live samples = core_at(work.current.paper, inking.wet?.tip().at else hand.place, inking.wet)

pub view LayerProbe() {
  back = tint_of(work.current.paper.species).back

  <section>
    <h2>"Under the brush, and where it came from"</h2>
    <div class="probe" style.color={inking.color.paint}>
      <ol>
        for depth, sample in @samples key depth {
          <li class.soaked={sample.is_wet}>
            <i style.opacity={if sample.is_wet { darkness(depth) } else { 0.0 }}></i>
            <span>
              "{sample.part.label()} "
              <small>
                if sample.is_face_up { "face up" } else { "face down" }
              </small>
            </span>
            <b style.background-color={if sample.is_face_up { cream } else { back }}></b>
          </li>
        }
      </ol>
      <OriginMap/>
    </div>
  </section>
}

view OriginMap() {
  live outline = outline_path(work.current.paper.layers.map(layer => layer.flat_outline()))

  <svg viewBox={whole_flower.view_box()} role="img" aria-label="Those layers on the flat flower">
    <path
      d={@outline}
      fill={cream}
      stroke={tint_of(work.current.paper.species).edge}
      stroke-width="9000"
    />
    for depth, sample in @samples key depth {
      <circle class.soaked={sample.is_wet} cx={sample.origin.x} cy={sample.origin.y} r="45000"/>
    }
  </svg>
}

pub view DepthReadout() {
  layers = @samples.size.with_noun("layer", "layers")

  <p class="readout" class.squeezed={squeezing.progress is not none}>
    if squeezing.progress is some(so_far) {
      "Squeezed through {so_far.through} of {so_far.layers.with_noun("layer", "layers")}"
    } else if @samples.is_empty() {
      "No paper here"
    } else if inking.wet is none {
      "{layers} here"
    } else {
      "Through {@samples.count(sample => sample.is_wet)} of {layers}"
    }
  </p>
}

// Rings the places on the open flower that lay together in the bud, numbered from the top.
pub view Twins() {
  for depth, sample in core_through(work.current.paper, hand.place) key depth {
    <g class="twin" transform="translate({sample.origin.x} {sample.origin.y}) scale(2600)">
      <circle r="11"/>
      <text>{depth + 1}</text>
    </g>
  }
}
