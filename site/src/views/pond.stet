// The scenery that a flower floats on. The style sheet places and moves all of it.
import ../paper/point { Point }
import ../state/scene

pub view Pond() {
  <div class="pond" aria-hidden="true">
    <Koi/>
    <Koi/>

    // A new key starts the ripples again, so each fold sends out its own.
    <div class="ripples" key={scene.shown.closed}><span></span><span></span><span></span></div>
    <div class="pads">
      for _ in 0..7 { <Pad/> }
    </div>
  </div>
}

view Pad() {
  <svg class="pad" viewBox="-110 -110 220 220">
    <path class="leaf" d="M0 -6L15 -92Q17 -99 26 -96A100 100 0 1 1 -22 -97Q-13 -99 -12 -92Z"/>
    for vein in 1..13 {
      bend = Point.polar(F64(vein) * 27.7 + 5.0, 50.0)
      end = Point.polar(F64(vein) * 27.7, 90.0)
      <path class="vein" d="M0 0Q{bend.x} {bend.y} {end.x} {end.y}"/>
    }
    <circle class="dew" cx="38" cy="30" r="4"/>
    <circle class="dew" cx="49" cy="21" r="2"/>
  </svg>
}

view Koi() {
  <svg class="koi" viewBox="0 0 120 60">
    <path
      class="fins"
      d="M34 32Q18 20 3 25Q16 35 8 51Q26 48 34 32M88 22Q82 4 68 6Q72 18 78 22M88 38Q82 56 68 54Q72 42 78 38"
    />
    <path d="M116 31Q112 17 86 17Q54 17 28 34Q56 36 84 42Q112 45 116 31Z"/>
    <path
      class="spots"
      d="M100 20Q106 30 96 36Q84 34 86 24Q90 18 100 20M72 20Q74 30 62 31Q52 28 56 23Z"
    />
  </svg>
}
