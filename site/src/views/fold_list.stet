import ../paper/bloom
import ../state/scene
import ../state/work

table state_of(swing: Int) -> Literal {
  0                => "open"
  bloom.full_swing => "closed"
  else             => "moving"
}

pub view FoldList() {
  <section>
    <h2>"Folds, in the order you made them"</h2>
    <ol class="folds">
      for fold in 0..scene.fold_count {
        <li class={state_of(scene.shown.swing_of(fold))}>
          {work.current.paper.name_of_fold(fold)}
        </li>
      }
    </ol>
  </section>
}
