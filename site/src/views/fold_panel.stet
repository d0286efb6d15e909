import ../drawing/camera { whole_flower }
import ../drawing/shapes { outline_path }
import ../drawing/tints { tint_of }
import ../paper/species { Species }
import ../state/commands
import ../state/work
import ./example_picker { ExamplePicker }
import ./fold_list { FoldList }

pub view FoldPanel() {
  if work.current.has_ink() {
    <p class="lead">
      "The ink has set these folds. Wash it off to fold some more, or pick a new flower."
    </p>
  } else if work.current.paper.open_petals().is_empty() {
    <p class="lead">
      "That's a bud. Ink it now, or drag an edge across to fold it smaller and get more copies."
    </p>
  } else {
    <p class="lead">
      "Drag each petal inward, in any order, or just tap it. To rule your own crease, start beside the paper."
    </p>
  }
  <SpeciesPicker/>
  if work.can_bring_back {
    <button on.click={commands.run(:bring_back)}>"Bring back my last flower"</button>
  }
  if work.current.paper.folds.is_empty() { <ExamplePicker/> } else { <FoldList/> }
  <footer>
    if work.current.has_ink() {
      <button on.click={commands.run(:wash)}>"Wash off the ink"</button>
    } else {
      <button
        disabled={work.current.paper.open_petals().is_empty()}
        on.click={commands.run(:tuck_the_rest)}
      >
        "Fold every petal"
      </button>
    }
    <button class="primary" on.click={commands.run(:go_to(:ink))}>"Ink the bud"</button>
  </footer>
}

view SpeciesPicker() {
  <div class="choices" role="group" aria-label="Kind of flower">
    for kind in Species.all {
      is_chosen = kind == work.current.paper.species
      <button
        class="plain"
        aria-pressed={is_chosen}
        on.click={if not is_chosen { commands.run(:start(kind)) }}
      >
        <svg viewBox={whole_flower.view_box()} aria-hidden="true">
          <path
            d={outline_path(kind.cut_out().map(layer => layer.outline))}
            fill={tint_of(kind).back}
            stroke={tint_of(kind).edge}
            stroke-width="30000"
          />
        </svg>
        {kind.label}
      </button>
    }
  </div>
}
