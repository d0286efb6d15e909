import ../drawing/camera { whole_flower }
import ../drawing/shapes { outline_path }
import ../drawing/tints { tint_of }
import ../paper/species { Species }
import ../state/folding
import ../state/work

pub view FoldPanel() {
  <div class="choices" role="group" aria-label="Kind of flower">
    for kind in Species.all {
      is_chosen = kind == work.current.paper.species
      <button
        class="plain"
        aria-pressed={is_chosen}
        on.click={if not is_chosen { work.start(kind) }}
      >
        <svg viewBox={whole_flower.view_box()} aria-hidden="true">
          <path
            d={outline_path(kind.cut_out().map(layer => layer.outline))}
            fill={tint_of(kind).back}
            stroke={tint_of(kind).edge}
            stroke-width="30000"
          />
        </svg>
        {kind.label}
      </button>
    }
  </div>
  <button disabled={work.current.paper.flat_petals().is_empty()} on.click={folding.tuck_the_rest()}>
    "Fold every petal"
  </button>
}
