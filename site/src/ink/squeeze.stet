// A squeeze takes no ink away.
import ../flower { Flower, is_squeezed_flower }
import ../paper/point { Point }
import ./stroke { Stroke, is_squeezed, soaks }
import ./top_down { ink_is_where_it_soaked, shows_ink }
import ./zones { Zone }

// Wherever a stroke showed before a squeeze, it shows after it.
pub proof fn a_squeeze_takes_no_ink_away(
  before: Flower,
  after: Flower,
  time: Size,
  index: Size,
  zone: Zone,
  point: Point,
) {
  require is_squeezed_flower(before, after, time)
  require index < before.stains.size and before.zones.value.has(zone)
  require shows_ink(before, before.stains[index].value, zone, point)

  claim shows_ink(after, after.stains[index].value, zone, point)

  // Ink shows just where some dab has soaked, both before and after.
  ink_is_where_it_soaked(before, before.stains[index], zone, point)
  ink_is_where_it_soaked(after, after.stains[index], zone, point)
  (earlier, later) = (before.stains[index].stroke, after.stains[index].stroke)
  if index >= before.dry_count() {
    prove every dab in 0..earlier.dabs.size {
      if soaks(earlier, dab, zone.depth, point) { soaks(later, dab, zone.depth, point) }
    } by {
      a_squeezed_dab_still_soaks(earlier, later, time, dab, zone.depth, point)
    }
  }
}

proof fn a_squeezed_dab_still_soaks(
  before: Stroke,
  after: Stroke,
  time: Size,
  dab: Int,
  depth: Size,
  point: Point,
) {
  require is_squeezed(before, after, time) and soaks(before, dab, depth, point)
  claim soaks(after, dab, depth, point)
}
