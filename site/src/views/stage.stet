import ../drawing/tints { tint_of }
import ../state/scene
import ../state/work
import ./folded_paper { FoldedPaper }
import ./paper_stock { PaperStock }

pub view Stage() {
  live kind = work.current.paper.species

  <div id="stage" style.color={tint_of(@kind).edge}>
    <svg aria-hidden="true"><defs><PaperStock kind={@kind}/></defs></svg>
    <div class="flower">
      <FoldedPaper sheet={work.current.paper} state={scene.shown} lens={scene.lens}/>
    </div>
  </div>
}
