// The layers under the pointer: where each came from, which way it faces and whether it's soaked.
import ../drawing/tints { cream, tint_of }
import ../ink/soak { darkness }
import ../state/inking
import ../state/pointing
import ../state/probe
import ../state/work

pub view LayerProbe() {
  back = tint_of(work.current.paper.species).back

  <ol class="probe" style.color={inking.color.paint}>
    for depth, sample in probe.samples key depth {
      <li class.soaked={sample.is_soaked} aria-current={pointing.found?.depth == depth}>
        <i style.opacity={if sample.is_soaked { darkness(depth) } else { 0.0 }}></i>
        <span>
          "{sample.part.label()} "
          <small>
            if sample.is_face_up { "face up" } else { "face down" }
          </small>
        </span>
        <b style.background-color={if sample.is_face_up { cream } else { back }}></b>
      </li>
    }
  </ol>
}

// Rings those layers on the pattern. Each ring is wider than the brush's widest blot, so that it
// hides none of that.
pub view ProbeRings() {
  radius = inking.brush.widest_spread() + 15_000

  for depth, sample in probe.samples key depth {
    <circle class.soaked={sample.is_soaked} cx={sample.origin.x} cy={sample.origin.y} r={radius}/>
  }
}
