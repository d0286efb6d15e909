import icons { Icon }
import widgets/toasts
import ./state/hand
import ./state/work
import ./views/fold_panel { FoldPanel }
import ./views/stage { Stage }

view Page() {
  <main class="studio light" on.keydown.escape={hand.cancel()}>
    <header>
      <h1>"Ink Through " <em>"Folded Lilies"</em></h1>
    </header>
    <section class="scene" aria-label="The flower">
      <Stage/>
      <div class="history">
        <button disabled={not work.can_undo} on.click={work.go_back()}>
          <Icon name={icons.undo_2}/>"Undo"
        </button>
        <button disabled={not work.can_redo} on.click={work.go_forward()}>
          <Icon name={icons.redo_2}/>"Redo"
        </button>
      </div>
    </section>
    <div class="panel"><FoldPanel/></div>
    <toasts.ToastList/>
  </main>
}
