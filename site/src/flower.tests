import random
import ./ink/soak { Dwell }
import ./ink/stroke { Dab }
import ./paper/layer { Part, unfolded }
import ./paper/point { Point }
import ./recipe { Recipe }
import ./support/sample_papers { Sample, is_on_an_edge, lily_bud, lily_with }
import ./support/sample_strokes { inked, scribbles }

fn blot(x: Int, y: Int, dwell: Dwell) -> Stroke {
  Stroke { color: :indigo, brush: :fine, dabs: [Dab { at: Point(x, y), dwell }] }
}

// Where a blot near the middle shows, when the top petal and then the bottom one are tucked in.
fn copies_after(dwell: Dwell) -> List<(Part, Point)> {
  var lily = Flower { paper: lily_with([0, 3]) }
  lily.draw(blot(10_000, 20_000, dwell))
  lily.stains[0].copies
    .filter(print => print.depth == print.layer)
    .map(print => (lily.paper.layers[print.layer].part, print.marks[0].at))
}

// The petals' creases are 365,000 above and below the middle.
const bottom_copy = (Part.petal(3), Point(10_000, 710_000))
const top_copy = (Part.petal(0), Point(10_000, -750_000))

expect copies_after(19) == [bottom_copy]
expect copies_after(59) == [bottom_copy, top_copy]
expect copies_after(60) == [bottom_copy, top_copy, (:heart, Point(10_000, 20_000))]

test "a stroke beside the paper leaves nothing" {
  var lily = Flower { paper: lily_with([0]) }
  lily.draw(blot(0, -700_000, 500))
  expect not lily.has_ink()
}

test "a blot that's centered just off the paper still soaks into its edge" {
  var lily = Flower { paper: lily_with([0]) }
  lily.draw(blot(0, -370_000, 500))
  expect lily.stains[0].copies.map(print => print.depth) == [0, 1]
}

test "an inked flower takes no more folds until it's washed" {
  var lily = Flower(:lily)
  tuck = lily.paper.tuck(0) else panic("it's flat")
  lily.draw(blot(0, 0, 0))
  expect lily.fold(tuck) fails Refusal.inked
  expect lily.dabs_left() == 7999
  lily.wash()
  lily.fold(tuck)
  expect lily.paper.folds == [tuck]
}

type Act =
  | tuck(petal: u8)
  | dot(x: i8, y: i8, dwell: u8)
  | squeeze(time: u8)
  | dry
  | wash
  | pack
  | reload
  | switch(is_on: Bool)

fn perform(act: Act, edit made: Flower) {
  match act {
    :tuck(petal) => made.fold(made.paper.tuck(petal % 6) else return) catch _ { return }
    :dot(x, y, dwell) => made.draw(blot(4000 * Int(x), 4000 * Int(y), dwell))
    :squeeze(time) => made.squeeze(time)
    :dry => made.dry()
    :wash => made.wash()
    :pack => made = made.packed().unpacked(Flower(:star))
    :reload => made = Recipe.for_flower(made).follow() else panic("it was made once")
    :switch(is_on) => made.keep_heart_clean(is_on)
  }
}

test "the switch lasts through anything, and switching it off gives the flower made without it" (
  acts: List<Act>,
) {
  set_time_limit(120s)
  var made = Flower(:lily), plain = Flower(:lily), is_on = false
  for act in acts {
    perform(act, edit made)
    if act is :switch(choice) { is_on = choice } else { perform(act, edit plain) }
    expect made.keeps_heart_clean == is_on
  }

  made.keep_heart_clean(false)
  expect made == plain
}

test "a flower that's packed for Undo comes back the same, whatever has become of it since" {
  set_time_limit(120s)
  lines = scribbles(lily_bud.layers, 1)
  made = inked(lily_bud, lines, each(0..=3))
  var squeezed = copy made
  squeezed.squeeze(100)
  refolded = inked(lily_with([5, 4, 3, 2, 1, 0]), lines, 3)
  for like in [made, squeezed, refolded, inked(lily_bud, lines[..2], 0), Flower(:star)] {
    expect made.packed().unpacked(like) == made
  }
}

// Whether a layer is drawn with ink at this point of the bud: under one of its marks, and inside
// that mark's zone.
fn shows_ink(made: Flower, index: Int, spot: Point) -> Bool {
  origin = unfolded(spot, made.paper.layers[index].hinges)
  zone = made.zones.value.first_where(
    it => it.layer == index and it.patches.any(patch => patch.contains(spot))
  ) else return false
  made.stains[0].copies
    .filter(print => print.is_in(zone))
    .flat_map(print => print.marks)
    .any(
      mark => mark.at.distance_to(origin)
        <= F64(made.stains[0].stroke.brush.spread(mark.soaked_for))
    )
}

test "however it's folded, no part of a blot is drawn under bare paper" (
  sample: Sample,
  seed: u32,
) {
  set_time_limit(120s)
  var made = Flower { paper: sample.paper() }, dice = random.new(seed)
  center = made.paper.layers[0].outline.center()
  dwell = dice.below(1500)
  made.draw(Stroke { color: :soot, brush: :broad, dabs: [Dab { at: center, dwell }] })

  for step in 0..30 {
    // This brush's radii are multiples of 460, so no spot is exactly on a rim.
    spot = center.plus(Point.polar(dice.float() * 360.0, F64(step * 2760 + 230)))
    if is_on_an_edge(made.paper.layers, spot) { continue }
    var is_bare_above = false, crossed = 0, time_needed = 0
    for index, it in made.paper.layers {
      if not it.outline.contains(spot) { continue }
      is_inked = shows_ink(made, index, spot)
      expect not (is_inked and is_bare_above)

      // Near its center, a blot goes exactly as deep as its time allows.
      if step < 8 { expect is_inked == (dwell >= time_needed) }
      is_bare_above = not is_inked
      crossed += 1
      time_needed += 20 * crossed
    }
  }
}
