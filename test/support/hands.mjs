// Strokes as a hand makes them. The brush stays at each visit's `x` and `y` for its `time`, in
// milliseconds. A tip is 1000 from the middle.
import { random } from "./dice.mjs";

// It trembles, rubs and jumps by turns, and its moves are from a tenth of a millisecond apart.
export function wandering() {
  let anchor, sway, pace;
  return Array.from({ length: 160 }, (_, move) => {
    if (move % 20 === 0) {
      anchor = { x: 300 * random() - 150, y: 300 * random() - 150 };
      [sway, pace] = [4 * 16 ** random(), 60 ** random()];
    }

    const [x, y] = [anchor.x + sway * (random() - 0.5), anchor.y + sway * (random() - 0.5)];
    return { x, y, time: 0.1 + pace * random() };
  });
}

export const distance = (one, other) => Math.hypot(one.x - other.x, one.y - other.y);

const timeNear = (visits, spot, reach) =>
  visits.reduce((sum, visit) => sum + (distance(visit, spot) <= reach ? visit.time : 0), 0);

// The most time that any spot is short of, and the most that any dab has to spare. The Medium brush
// has a radius of 26, and even the briefest dab inks the paper within 14 of it.
export function timeErrors(visits, dabs) {
  const short = Math.max(...visits.map((spot, drawn) => {
    const over = dabs.filter((dab) => distance(dab, spot) <= 14);
    return timeNear(visits.slice(drawn), spot, 26) - Math.max(...over.map((dab) => dab.dwell));
  }));
  return { short, extra: Math.max(...dabs.map((dab) => dab.dwell - timeNear(visits, dab, 100))) };
}
