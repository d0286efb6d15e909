import browser
import ../drawing/tints { tint_of }
import ../state/folding
import ../state/hand { Spot }
import ../state/inking
import ../state/keyboard
import ../state/scene
import ../state/work
import ./folded_paper { FoldedPaper }
import ./found_spot { FoundSpot }
import ./guides { CreaseLine, Suggestions, Template, Trail }
import ./ink_marks { InkOnLayers, DraftStroke }
import ./paper_stock { PaperStock }
import ./twin_rings { TwinRings }

pub view Stage() {
  live kind = work.current.paper.species

  <div id="stage" style.color={tint_of(@kind).edge}>
    <svg viewBox={scene.lens.view_box()} aria-hidden="true">
      <defs><PaperStock kind={@kind}/><InkOnLayers/></defs>
      if scene.step == :fold { <Template kind={@kind}/> }
    </svg>
    <div class="flower">
      if folding.trial is some(trial) {
        <FoldedPaper sheet={trial.sheet} state={trial.state} lens={scene.lens}/>
      } else {
        <FoldedPaper sheet={work.current.paper} state={scene.shown} lens={scene.lens}/>
      }
    </div>
    <svg
      id="surface"
      viewBox={scene.lens.view_box()}
      role="application"
      aria-label="The paper"
      aria-describedby="key-help"
      tabindex="0"
      on.keydown={keyboard.key_down(event)}
      on.keyup={keyboard.key_up(event)}
      on.blur={keyboard.lose_focus()}
      on.pointerdown={
        if event.button == 0 { hand.press(event.id, spot_of(event), event.time_stamp) }
      }
      on.pointermove={follow(event)}
      on.pointerup={hand.lift(event.id, event.time_stamp)}
      on.pointerleave={hand.leave()}
      on.pointercancel={hand.lose(event.id)}
    >
      if scene.step == :fold and not work.current.has_ink() { <FoldingGuides/> }
      if scene.step == :float and scene.shown.rests_at(0) and hand.is_over_stage { <TwinRings/> }
      if scene.step == :ink { <FoundSpot/> }
      if inking.draft is some(line) { <DraftStroke line={line} sheet={work.current.paper}/> }
      <circle class="key-cursor" cx={hand.place.x} cy={hand.place.y} r={scene.lens.reach / 40.0}/>
    </svg>
    <p id="key-help">"Arrow keys move the ring. Hold Space to drag or draw."</p>
  </div>
}

fn spot_of(event: PointerEvent) -> Spot {
  Spot { across: event.x / event.width, down: event.y / event.height }
}

// A browser gives one event for all the moves since it last could, which on a busy page may be most
// of a stroke. The last of those is the event's own.
fn follow(event: PointerEvent) {
  moves = moves_in(event)
  for move in moves[..max(moves.size - 1, 0)] {
    spot = Spot {
      across: (event.x + move.client_x - event.client_x) / event.width,
      down: (event.y + move.client_y - event.client_y) / event.height,
    }

    hand.move(event.id, spot, move.time_stamp)
  }

  hand.move(event.id, spot_of(event), event.time_stamp)
}

// Some browsers don't report them.
fn moves_in(event: PointerEvent) -> List<browser.PointerEvent> {
  original = browser.event_of(event.handle)?.as<browser.PointerEvent>() else return []
  original.get_coalesced_events() catch _ { [] }
}

view FoldingGuides() {
  if folding.aimed is some(fold) {
    <CreaseLine line={fold.crease}/>
  } else {
    <Suggestions sheet={work.current.paper}/>
    if folding.drag is some(drag) { <Trail from={drag.from} to={drag.to}/> }
  }
}
