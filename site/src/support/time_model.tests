// A plain model of soaking time. It checks a stroke against a record of where the brush was.
import random
import ../ink/stroke { Stroke }
import ../paper/point { Point }

// The brush's middle stayed here for this many milliseconds.
pub data Visit { at: Point, time: Int }

// A hand that trembles, rubs, jumps and rests by turns, without leaving a bud.
pub fn wandering(seed: Int, moves: Int) -> List<Visit> {
  var dice = random.new(seed), visits = List<Visit>(), anchor = Point(0, 0), sway = 0.0
  for move in 0..moves {
    if move % 20 == 0 {
      if dice.below(2) == 0 {
        anchor = Point.polar(dice.float() * 360.0, dice.float() * 200_000.0)
      }

      sway = [6000.0, 12_000.0, 25_000.0, 70_000.0][dice.below(4)]
    }

    visits.push(Visit {
      at: anchor.plus(Point.polar(dice.float() * 360.0, dice.float() * sway)),
      time: dice.below(if dice.below(12) == 0 { 700 } else { 50 }),
    })
  }

  visits
}

// Points of the line, each with the visit that drew it. The line trails the brush by up to 8000.
fn points_drawn(visits: [Visit]) -> List<(Point, Size)> {
  var points: List<(Point, Size)> = [(visits[0].at, 0)], tip = visits[0].at
  for index, visit in visits {
    while tip.distance_to(visit.at) >= 8000.0 {
      next = tip.toward(visit.at, 8000.0 / tip.distance_to(visit.at))
      points.extend([(tip.toward(next, 0.5), index), (next, index)])
      tip = next
    }
  }

  points
}

fn time_near(visits: [Visit], point: Point, distance: Int) -> Int {
  visits.filter(visit => visit.at.distance_to(point) <= F64(distance)).sum(visit => visit.time)
}

// A dab counts for the points that it would ink even with no time to soak.
pub fn expect_time_adds_up(line: Stroke, visits: [Visit]) {
  for (point, drawn) in points_drawn(visits) {
    least = min(time_near(visits[drawn..], point, line.brush.radius), 60_000)
    over = line.dabs.filter(dab => dab.at.distance_to(point) <= 0.55 * F64(line.brush.radius))
    expect (over.map(dab => dab.dwell).max() else -1) >= least
  }

  for dab in line.dabs { expect dab.dwell <= time_near(visits, dab.at, 100_000) }
}

// A minute of circles about the middle, at sixty moves a second. Each strays by up to `wobble`.
pub fn rubbing(radius: Int, turns_a_second: Int, wobble: Int, seed: Int) -> List<Visit> {
  var dice = random.new(seed)
  List.filled_by(3600, move => Visit {
    at: Point.polar(F64(6 * turns_a_second * move), F64(radius + dice.below(wobble + 1))),
    time: if move % 3 == 0 { 16 } else { 17 },
  })
}
