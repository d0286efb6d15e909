import icons { Icon }
import widgets/shortcuts
import widgets/tabs
import widgets/toasts
import widgets/tooltips
import ./state/commands
import ./state/hand
import ./state/notice
import ./state/scene { Step }
import ./state/squeezing
import ./state/work
import ./views/count_readout { CountReadout }
import ./views/float_panel { FloatPanel }
import ./views/fold_panel { FoldPanel }
import ./views/ink_panel { InkPanel }
import ./views/pond { Pond }
import ./views/stage { Stage }

// Every toast goes through notice.show, which takes down the last one.
claim never uses toasts.show
claim never uses toasts.show_with_button except [notice.show]

const keys = [
  shortcuts.Command { id: commands.Command.undo, label: "Undo", keys: "mod+z" },
  shortcuts.Command { id: commands.Command.redo, label: "Redo", keys: "mod+shift+z" },
]

view Page() {
  var listener = shortcuts.Listener()

  <main
    class="studio light step-{scene.step.name}"
    on.keydown.escape={
      hand.cancel()
      squeezing.cancel()
    }
    on.keydown={
      squeezing.key_down(event)
      if @listener.press(event, keys) is some(command) { commands.run(command) }
    }
    on.keyup={squeezing.key_up(event)}
  >
    <header>
      <h1>"Ink Through " <em>"Folded Lilies"</em></h1>
      <tabs.Tabs
        id="steps"
        aria-label="Steps"
        items={Step.all}
        selected={scene.step}
        on.select={commands.run(:go_to(value))}
      >
        view label(step) { {step.label} }
      </tabs.Tabs>
    </header>
    <section class="scene" aria-label="The flower">
      if scene.step == :float { <Pond/> }
      <Stage/>
      <History/>
      if scene.step == :ink { <CountReadout/> }
    </section>
    <tabs.Panel id="steps" class="panel">
      match scene.step {
        :fold => <FoldPanel/>
        :ink => <InkPanel/>
        :float => <FloatPanel/>
      }
    </tabs.Panel>
    <toasts.ToastList/>
    <tooltips.Tooltips/>
  </main>
}

view History() {
  <div class="history">
    <button disabled={not work.can_undo} on.click={commands.run(:undo)}>
      <Icon name={icons.undo_2}/>"Undo"
    </button>
    <button disabled={not work.can_redo} on.click={commands.run(:redo)}>
      <Icon name={icons.redo_2}/>"Redo"
    </button>
  </div>
}
