import ../ink/core { core_through }
import ../state/hand
import ../state/work

// Rings the places on the open flower that lay together in the bud, numbered from the top.
pub view TwinRings() {
  for depth, sample in core_through(work.current.paper, hand.place) key depth {
    <g class="twin" transform="translate({sample.origin.x} {sample.origin.y}) scale(2600)">
      <circle r="11"/>
      <text>{depth + 1}</text>
    </g>
  }
}
