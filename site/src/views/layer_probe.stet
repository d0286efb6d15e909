// The layers under the pointer: where each came from, which way it faces and whether it's soaked.
import ../drawing/tints { cream, tint_of }
import ../ink/core { core_at, core_through }
import ../ink/soak { darkness }
import ../state/hand
import ../state/inking
import ../state/pointing
import ../state/scene
import ../state/squeezing
import ../state/work
import ./pattern { Pattern }

live probed = inking.draft?.tip().at else pointing.found?.at else hand.place
live samples = core_at(work.current.paper, @probed, inking.draft, work.current.keeps_heart_clean)

pub view LayerProbe() {
  back = tint_of(work.current.paper.species).back

  <section class="probe" style.color={inking.color.paint}>
    <h2>"Under the brush"</h2>
    <ol>
      for depth, sample in @samples key depth {
        <li class.soaked={sample.is_soaked} aria-current={pointing.found?.depth == depth}>
          <i style.opacity={if sample.is_soaked { darkness(depth) } else { 0.0 }}></i>
          <span>
            "{sample.part.label()} "
            <small>
              if sample.is_face_up { "face up" } else { "face down" }
            </small>
          </span>
          <b style.background-color={if sample.is_face_up { cream } else { back }}></b>
        </li>
      }
    </ol>
    <h2>"How it will open"</h2>
    <Pattern><Origins/></Pattern>
  </section>
}

// Each ring is wider than the brush's widest blot, so that it hides none of that.
view Origins() {
  radius = inking.brush.widest_spread() + 15_000

  for depth, sample in @samples key depth {
    <circle class.soaked={sample.is_soaked} cx={sample.origin.x} cy={sample.origin.y} r={radius}/>
  }
}

// Rings the spot on the bud where the paper that's pointed at in the pattern lies.
pub view FoundSpot() {
  at = pointing.found?.at else return

  <g class="found" transform="translate({at.x} {at.y}) scale({scene.lens.reach / 400.0})">
    <circle class="rim" r="20"/>
    <circle r="20"/>
  </g>
}

pub view DepthReadout() {
  layers = @samples.size.with_noun("layer", "layers")

  <p class="readout" class.squeezed={squeezing.count is not none}>
    if squeezing.count is some(so_far) {
      "Squeezed through {so_far.through} of {so_far.total.with_noun("layer", "layers")}"
    } else if @samples.is_empty() {
      "No paper here"
    } else if not inking.is_drawing {
      "{layers} here"
    } else {
      "Through {@samples.count(sample => sample.is_soaked)} of {layers}"
    }
  </p>
}

// Rings the places on the open flower that lay together in the bud, numbered from the top.
pub view Twins() {
  for depth, sample in core_through(work.current.paper, hand.place) key depth {
    <g class="twin" transform="translate({sample.origin.x} {sample.origin.y}) scale(2600)">
      <circle r="11"/>
      <text>{depth + 1}</text>
    </g>
  }
}
