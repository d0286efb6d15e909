import random
import ../drawing/tints { cream, tint_of }
import ../paper/point { Point }
import ../paper/species { Species, flower_radius }

const tile = 400_000
const fibers = scattered_fibers()

// The paints that the style sheet fills layers with.
pub view PaperStock(kind: Species) {
  tint = tint_of(kind)

  <radialGradient id="front" gradientUnits="userSpaceOnUse" cx="0" cy="0" r={flower_radius}>
    <stop offset="0.4" stop-color={cream}/>
    <stop offset="1" stop-color={tint.blush}/>
  </radialGradient>
  <radialGradient id="back" gradientUnits="userSpaceOnUse" cx="0" cy="0" r={flower_radius}>
    <stop offset="0.3" stop-color={tint.back}/>
    <stop offset="1" stop-color={tint.blush}/>
  </radialGradient>

  // A tile that's measured in steps is very slow to paint on a slanting layer in a distant view.
  <pattern
    id="fibers"
    patternUnits="userSpaceOnUse"
    viewBox="0 0 {tile} {tile}"
    width={tile / 1000}
    height={tile / 1000}
    patternTransform="scale(1000)"
  >
    <path d={fibers} fill="none" stroke={tint.edge} stroke-opacity="0.16" stroke-width="900"/>
  </pattern>
}

fn scattered_fibers() -> Text {
  var dice = random.new(7), path = ""
  for _ in 0..110 {
    angle = dice.float() * 360.0
    bend = Point.polar(angle + dice.float() * 70.0, 12_000.0)
    end = Point.polar(angle, 12_000.0 + dice.float() * 22_000.0)
    path.add("M{dice.below(tile)} {dice.below(tile)}q{bend.x} {bend.y} {end.x} {end.y}")
  }

  path
}
