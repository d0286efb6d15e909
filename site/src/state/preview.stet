// The ink as it would be if the stroke or the squeeze that's under way ended now. It's too slow to
// work out at every frame, so it trails a little.
import ../drawing/batches { batches_of }
import ../flower { Stain, max_dabs }
import ./inking
import ./squeezing
import ./work

// This much ink is always followed. More may have to wait until the hand lets go.
const quick_dabs = max_dabs / 10

// A stroke is shown again after a rest of this many times what that last took, which leaves most
// frames to the brush. The rest is cut short if the pattern would trail by more than this.
const rest_ratio = 4
const longest_trail = 400ms

// A squeeze is shown a batch to a frame, with this rest once they've all been shown.
const rest_in_a_squeeze = 40ms

live flower = work.current.with_zones()
pub live zones = @flower.shown_zones()

var drawn: Frozen<Stain>? = none
var squeezed: List<Frozen<Stain>>? = none

// The stage paints all of its ink at any change, so it follows only once every batch has changed.
var squeezed_on_stage: List<Frozen<Stain>>? = none

// The stroke that's being drawn, which goes on top of the rest.
pub live draft = if inking.is_drawing { @drawn } else { none }
pub live stains = while_held(@squeezed)
pub live stains_on_stage = while_held(@squeezed_on_stage)

// Whether there's so much ink that the brush should come before the pattern.
pub live is_brush_first =
  inking.draft is some(line) and max_dabs - work.current.dabs_left() + line.dabs.size > quick_dabs

fn while_held(ahead: List<Frozen<Stain>>?) -> List<Frozen<Stain>> {
  if squeezing.is_held and ahead is some(all) { all } else { work.current.stains }
}

task follow_stroke {
  restart on inking.is_drawing

  @drawn = none
  while inking.draft is some(line) {
    began = Clock.monotonic()
    @drawn = @flower.stain_of(line)

    // It has been painted by the second frame.
    for _ in 0..2 { _ = await Window.next_frame() }
    cost = Clock.monotonic() - began
    (rest, spare) = (cost * rest_ratio, max(longest_trail - cost * 2, 0s))
    if rest > spare and @is_brush_first { return }
    await sleep(min(rest, spare))
  }
}

task follow_squeeze {
  restart on squeezing.is_held, work.current.stains

  @squeezed = none
  @squeezed_on_stage = none
  if not squeezing.is_held { return }
  made = work.current
  if made.wet_stains().sum(stain => stain.stroke.dabs.size) > quick_dabs { return }

  var ahead = made.stains
  loop {
    for batch in batches_of(made.stains).filter(it => it.to > made.dry_count()) {
      _ = await Window.next_frame()
      for index in batch.from..batch.to {
        ahead[index] = made.squeezed_stain(index, squeezing.elapsed)
      }

      @squeezed = ahead
    }

    @squeezed_on_stage = ahead
    await sleep(rest_in_a_squeeze)
  }
}
