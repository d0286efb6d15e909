import ../state/inking
import ../state/probe
import ../state/squeezing

// The count in the stage's corner: how many layers there are, and how far the ink has got.
pub view CountReadout() {
  layers = probe.samples.size.with_noun("layer", "layers")

  <p class="readout" class.squeezed={squeezing.count is not none}>
    if squeezing.count is some(so_far) {
      "Squeezed through {so_far.through} of {so_far.total.with_noun("layer", "layers")}"
    } else if probe.samples.is_empty() {
      "No paper here"
    } else if not inking.is_drawing {
      "{layers} here"
    } else {
      "Through {probe.samples.count(sample => sample.is_soaked)} of {layers}"
    }
  </p>
}
