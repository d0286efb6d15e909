import ../ink/brush { Brush }
import ../ink/color { Color }
import ../state/commands
import ../state/inking
import ../state/work
import ./layer_probe { LayerProbe, ProbeRings }
import ./pattern { Pattern }
import ./wet_ink { WetInk }

pub view InkPanel() {
  live is_ink_stopped =
    work.current.keeps_heart_clean and work.current.paper.has_heart_over_a_petal()

  if work.current.paper.folds.is_empty() {
    <p class="lead">
      "This flower is still flat, so ink will mark just one layer. Fold it first to get copies."
    </p>
  } else if @is_ink_stopped {
    <p class="lead">
      "The Heart is folded over some petals. While it's kept clean, no ink gets through it."
    </p>
  } else {
    <p class="lead">
      "Draw on the bud. The longer you linger, the more layers the ink soaks through."
    </p>
  }
  <div class="wells" role="group" aria-label="Ink color">
    for color in Color.all {
      <button
        class="plain"
        aria-label={color.label}
        data-tip={color.label}
        aria-pressed={color == inking.color}
        style.background-color={color.paint}
        on.click={inking.choose_color(color)}
      ></button>
    }
  </div>
  <div class="choices" role="group" aria-label="Brush">
    for brush in Brush.all {
      <button
        class="plain"
        aria-pressed={brush == inking.brush}
        on.click={inking.choose_brush(brush)}
      >
        <svg viewBox="0 0 48 20" aria-hidden="true">
          <path
            d="M7 12Q16 3 24 10T41 8"
            fill="none"
            stroke={inking.color.paint}
            stroke-width={brush.radius / 5000}
            stroke-linecap="round"
          />
        </svg>
        {brush.label}
      </button>
    }
  </div>
  <label class="clean-heart">
    <input
      type="checkbox"
      role="switch"
      checked={work.current.keeps_heart_clean}
      on.change={commands.run(:keep_heart_clean(checked))}
    />
    "Keep the Heart clean"
  </label>
  <div class="soaking"><WetInk/><InsideTheBud/></div>
  <footer>
    <button disabled={not work.current.has_ink()} on.click={commands.run(:wash)}>
      "Wash off the ink"
    </button>
    <button class="primary" on.click={commands.run(:go_to(:float))}>"Float it open"</button>
  </footer>
}

view InsideTheBud() {
  <section class="inside">
    <h2>"Under the brush"</h2>
    <LayerProbe/>
    <h2>"How it will open"</h2>
    <Pattern><ProbeRings/></Pattern>
  </section>
}
