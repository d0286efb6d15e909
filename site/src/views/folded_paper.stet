// Draws paper at any point in its opening. Each layer is drawn as it lies in the flat flower, and a
// matrix carries it to its place. The flap that's moving has drawings of its own, one for each
// face, which the browser swings in three dimensions without painting them again.
import ../drawing/camera { Camera }
import ../drawing/shapes { folding_matrix, outline_path, shadow_matrix }
import ../paper/bloom { Bloom, full_swing }
import ../paper/crease { Crease }
import ../paper/paper { Paper }
import ../paper/point { middle }
import ../paper/pose { Posed, bounds_of, pose_of }

pub view FoldedPaper(sheet: Paper, state: Bloom, lens: Camera) {
  live closed = state.closed
  live is_swinging = state.swing > 0
  live resting = pose_of(sheet, @closed)
    .filter(posed => not (@is_swinging and sheet.layers[posed.index].is_moved_by(@closed)))

  <svg class="resting" viewBox={lens.view_box()} aria-hidden="true">
    <Layers sheet={sheet} stack={@resting}/>
  </svg>
  if @is_swinging {
    <Flap key={@closed} sheet={sheet} fold={@closed} swing={state.swing} lens={lens}/>
  }
}

view Flap(sheet: Paper, fold: Size, swing: Int, lens: Camera) {
  live lifting = flap_of(sheet, fold, fold)
  live landing = flap_of(sheet, fold, fold + 1)

  hinge = sheet.folds.get(fold)?.crease else return
  degrees = 90.0 - 90.0 * (180.0 * F64(swing) / F64(full_swing)).to_radians().cos()
  height = degrees.to_radians().sin()

  <svg
    class="flap-shadow"
    viewBox={lens.view_box()}
    style.opacity={0.3 * height}
    aria-hidden="true"
  >
    <g transform={shadow_matrix(hinge, degrees)}><Silhouette sheet={sheet} stack={@lifting}/></g>
  </svg>
  <Face sheet={sheet} stack={@lifting} hinge={hinge} turn={degrees} lens={lens}/>
  <Face sheet={sheet} stack={@landing} hinge={hinge} turn={degrees - 180.0} lens={lens}/>
}

// One side of a flap, turned this many degrees. Its drawing is clipped, so where the paper reaches
// beyond the stage, the drawing does too.
view Face(sheet: Paper, stack: [Posed], hinge: Crease, turn: F64, lens: Camera) {
  live extent = bounds_of(sheet, stack)

  frame = lens.widened_for(@extent)
  (left, top) = lens.percents_of(frame.point_at(0.0, 0.0))
  size = 100.0 * frame.reach / lens.reach
  (across, down) = frame.percents_of(hinge.nearest_to(middle))
  height = turn.to_radians().sin().abs()

  <svg
    class="flap"
    viewBox={frame.view_box()}
    style.left="{left}%"
    style.top="{top}%"
    style.width="{size}%"
    style.height="{size}%"
    style.transform-origin="{across}% {down}%"
    style.transform="rotate3d({hinge.normal.y}, {-hinge.normal.x}, 0, {turn}deg)"
    style.filter="brightness({1.0 - 0.1 * height}) saturate({1.0 + 0.6 * height})"
    aria-hidden="true"
  >
    <Layers sheet={sheet} stack={stack}/>
  </svg>
}

fn flap_of(sheet: Paper, fold: Size, closed: Size) -> List<Posed> {
  pose_of(sheet, closed).filter(posed => sheet.layers[posed.index].is_moved_by(fold))
}

view Layers(sheet: Paper, stack: [Posed]) {
  for posed in stack.reversed() {
    layer = sheet.layers.get(posed.index) else continue
    outline = outline_path([layer.flat_outline()])
    <g
      class="layer"
      class.face-down={not posed.is_face_up()}
      data-part={layer.part.label()}
      transform={folding_matrix(posed.hinges)}
    >
      if not posed.hinges.is_empty() {
        <path class="shade outer" d={outline}/>
        <path class="shade" d={outline}/>
      }
      <path class="face" d={outline}/>
      <use href="#ink-{posed.index}"/>
      <path class="fibers" d={outline}/>
    </g>
  }
}

view Silhouette(sheet: Paper, stack: [Posed]) {
  for posed in stack {
    layer = sheet.layers.get(posed.index) else continue
    <path d={outline_path([layer.flat_outline()])} transform={folding_matrix(posed.hinges)}/>
  }
}
