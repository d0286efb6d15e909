// The first rule, for whole flowers: ink reaches layers from the top down, and never skips one.
import ../flower { Flower, Stain }
import ../paper/layer { carried }
import ../paper/point { Place, Point, is_within }
import ./copies { are_apart, find_copy, gets_to, leaves_nothing_out, lies_beneath, reach_of }
import ./soak { time_soaked }
import ./stroke { Stroke, soaks }
import ./zones { Zone, boxes_miss_nothing }

// Whether a stroke has ink to draw in this zone, at this point of the bud.
pub spec fn shows_ink(made: Flower, stain: Stain, zone: Zone, point: Point) -> Bool {
  zone.covers(point)
    and zone.layer < made.paper.layers.size
    and find_copy(stain.copies, zone) is some(index)
    and any mark in stain.copies[index].marks {
      center = carried(mark.at.place(), made.paper.layers[zone.layer].hinges)
      is_within(point.place(), center, stain.stroke.brush.spread(mark.soaked_for))
    }
}

// A zone has ink at just those points that a dab has had time to soak down and spread out to.
pub proof fn ink_is_where_it_soaked(made: Flower, stain: Frozen<Stain>, zone: Zone, point: Point) {
  require made.stains.has(stain) and made.zones.value.has(zone) and zone.covers(point)

  claim shows_ink(made, stain.value, zone, point)
    == any dab in 0..stain.stroke.dabs.size { soaks(stain.stroke, dab, zone.depth, point) }

  prove every dab in 0..stain.stroke.dabs.size {
    if soaks(stain.stroke, dab, zone.depth, point) { shows_ink(made, stain.value, zone, point) }
  } by {
    a_dab_that_soaks_is_kept(stain.stroke, dab, zone, point)
    a_kept_dab_is_found(stain.value, made.zones.value, zone, dab)
    index = find_copy(stain.copies, zone) else 0
    prove lies_beneath(stain.copies[index], stain.stroke, made.paper.layers)
  }
}

// Wherever a stroke shows in a zone, it shows in every shallower zone at that point.
pub proof fn no_ink_lies_under_bare_paper(
  made: Flower,
  stain: Frozen<Stain>,
  upper: Zone,
  lower: Zone,
  point: Point,
) {
  require made.stains.has(stain) and made.zones.value.has(upper) and made.zones.value.has(lower)
  require upper.depth < lower.depth and upper.covers(point)

  claim if shows_ink(made, stain.value, lower, point) { shows_ink(made, stain.value, upper, point) }

  if lower.covers(point) {
    // Some dab soaked the lower zone here, so it soaked the upper one too.
    ink_is_where_it_soaked(made, stain, lower, point)
    ink_is_where_it_soaked(made, stain, upper, point)
    prove every dab in 0..stain.stroke.dabs.size {
      if soaks(stain.stroke, dab, lower.depth, point) {
        soaks(stain.stroke, dab, upper.depth, point)
      }
    } by {
      a_dab_soaks_what_is_above(stain.stroke, dab, upper.depth, lower.depth, point)
    }
  }
}

proof fn a_dab_that_soaks_is_kept(line: Stroke, dab: Int, zone: Zone, point: Point) {
  require zone.covers(point) and soaks(line, dab, zone.depth, point)
  claim gets_to(zone, line, dab)

  source = line.dabs[dab]
  soaked_for = time_soaked(source.dwell, zone.depth) else 0
  a_disc_is_in_its_square(point.place(), source.at.place(), line.brush.spread(soaked_for))

  // The blot reaches a point of the zone, so the dab is near one of its boxes.
  boxes_miss_nothing(zone, point, source.at, reach_of(line.brush, soaked_for))
}

proof fn a_kept_dab_is_found(stain: Stain, all_zones: [Zone], zone: Zone, dab: Int) {
  require leaves_nothing_out(stain.copies, stain.stroke, all_zones) and are_apart(stain.copies)
  require all_zones.has(zone) and gets_to(zone, stain.stroke, dab)
  claim find_copy(stain.copies, zone) is some(index)
    and stain.copies[index].is_in(zone)
    and stain.copies[index].has_mark_of(dab)
}

pub proof fn a_dab_soaks_what_is_above(
  line: Stroke,
  dab: Int,
  upper: Size,
  lower: Size,
  point: Point,
) {
  require upper < lower and soaks(line, dab, lower, point)
  claim soaks(line, dab, upper, point)
}

proof fn a_disc_is_in_its_square(place: Place, center: Place, radius: Int) {
  require radius >= 0 and is_within(place, center, radius)
  claim (place.x - center.x).abs() <= radius and (place.y - center.y).abs() <= radius
}
