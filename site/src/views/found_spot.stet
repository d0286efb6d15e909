import ../state/pointing
import ../state/scene

// Rings the spot on the bud where the paper that's pointed at in the pattern lies.
pub view FoundSpot() {
  at = pointing.found?.at else return

  <g class="found" transform="translate({at.x} {at.y}) scale({scene.lens.reach / 400.0})">
    <circle class="rim" r="20"/>
    <circle r="20"/>
  </g>
}
