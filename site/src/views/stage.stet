import ../drawing/tints { tint_of }
import ../paper/point { Point }
import ../state/folding
import ../state/hand
import ../state/scene
import ../state/work
import ./folded_paper { FoldedPaper }
import ./guides { CreaseLine, Suggestions, Template, Trail }
import ./paper_stock { PaperStock }

pub view Stage() {
  live kind = work.current.paper.species

  <div id="stage" style.color={tint_of(@kind).edge}>
    <svg viewBox={scene.lens.view_box()} aria-hidden="true">
      <defs><PaperStock kind={@kind}/></defs>
      <Template kind={@kind}/>
    </svg>
    <div class="flower">
      if folding.preview is some(held) {
        <FoldedPaper sheet={held.sheet} state={held.state} lens={scene.lens}/>
      } else {
        <FoldedPaper sheet={work.current.paper} state={scene.shown} lens={scene.lens}/>
      }
    </div>
    <svg
      id="surface"
      viewBox={scene.lens.view_box()}
      role="application"
      aria-label="The paper"
      on.pointerdown={if event.button == 0 { hand.press(event.id, point_of(event)) }}
      on.pointermove={hand.move(event.id, point_of(event))}
      on.pointerup={hand.lift(event.id)}
      on.pointercancel={hand.lose(event.id)}
    >
      <FoldingGuides/>
    </svg>
  </div>
}

fn point_of(event: PointerEvent) -> Point {
  scene.lens.point_at(event.x / event.width, event.y / event.height)
}

view FoldingGuides() {
  if folding.aimed is some(fold) {
    <CreaseLine line={fold.crease}/>
  } else {
    <Suggestions sheet={work.current.paper}/>
    if folding.drag is some(drag) { <Trail from={drag.from} to={drag.to}/> }
  }
}
