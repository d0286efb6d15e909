import ../state/commands
import ../state/scene
import ../state/work
import ./fold_list { FoldList }

pub view FloatPanel() {
  <p class="lead">{advice()}</p>
  if scene.fold_count > 0 {
    <Opener/>
    <FoldList/>
  }
  <footer>
    <button on.click={commands.run(:save_picture)}>"Save a picture"</button>
    <button class="primary" on.click={commands.run(:start(work.current.paper.species))}>
      "New flower"
    </button>
  </footer>
}

fn advice() -> Str {
  if scene.fold_count == 0 {
    return "There are no folds to open. Go back and fold some petals first."
  }

  if not work.current.has_ink() {
    return "This flower is blank. Go back and ink the bud, and it will open with a pattern."
  }

  if scene.goal == scene.fold_count {
    return "Folded again, every copy lies right beneath the stroke that made it."
  }

  if scene.shown.rests_at(0) {
    return "Point at any spot to see which others lay with it in the bud, numbered from the top down."
  }

  "The last fold opens first. Each copy is fainter than the one that lay over it."
}

view Opener() {
  total = scene.fold_count
  open = total - scene.shown.closed - (if scene.shown.swing > 0 { 1 } else { 0 })

  <section class="opener">
    <h2>"{open} of {total.with_noun("fold", "folds")} open"</h2>
    <div class="row">
      <input
        type="range"
        aria-label="Folds to open"
        min="0"
        max={total}
        value={total - scene.goal}
        on.input={scene.keep_closed(total - value)}
      />
      <button on.click={scene.keep_closed(if scene.goal == 0 { total } else { 0 })}>
        if scene.goal == 0 { "Fold it again" } else { "Let it open" }
      </button>
    </div>
  </section>
}
