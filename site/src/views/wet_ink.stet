// What can be done with ink that's still wet.
import ../state/commands
import ../state/work

pub view WetInk() {
  count = work.current.wet_count

  <div class="wet-ink">
    <button disabled={count == 0} on.click={commands.run(:dry)}>"Dry the ink"</button>
    <p role="status">
      if count == 0 {
        "No strokes are wet"
      } else {
        "{count.with_noun("stroke is", "strokes are")} wet"
      }
    </p>
  </div>
}
