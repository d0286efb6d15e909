// What can be done with ink that's still wet.
import ../state/commands
import ../state/inking
import ../state/squeezing
import ../state/work

pub view WetInk() {
  count = work.current.wet_count

  <div class="wet-ink">
    // Taking the focus from the stage would drop a stroke that Space is drawing.
    <div class="squeeze" on.mousedown={if inking.is_drawing { event.prevent_default() }}>
      <SqueezeButton/>
    </div>
    <div class="dry">
      <button disabled={count == 0} on.click={commands.run(:dry)}>"Dry the ink"</button>
      <p role="status">
        if count == 0 {
          "No strokes are wet"
        } else {
          "{count.with_noun("stroke is", "strokes are")} wet"
        }
      </p>
    </div>
  </div>
}

// With a handler for moves, it hears the pointer lift wherever that is.
view SqueezeButton() {
  <button
    class.held={squeezing.is_held}
    disabled={work.current.wet_count == 0}
    on.pointerdown={if event.button == 0 { squeezing.begin(:pointer(event.id), event.time_stamp) }}
    on.pointermove={}
    on.pointerup={squeezing.let_go(:pointer(event.id), event.time_stamp)}
    on.pointercancel={squeezing.let_go(:pointer(event.id), event.time_stamp)}
    on.keydown.space={if not event.repeat { squeezing.begin(:space, event.time_stamp) }}
    on.contextmenu={if squeezing.is_held { event.prevent_default() }}
  >
    "Squeeze the bud"
  </button>
}
