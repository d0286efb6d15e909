// A mouse on the real clock. As with a real one, each event says when it happened, and doesn't wait
// for a page that has stalled. Times are in milliseconds.
import { setTimeout as sleep } from "node:timers/promises";

// This runs in the page.
export function stall(time) {
  for (const until = performance.now() + time; performance.now() < until; );
}

async function sleepUntil(time) {
  if (time > Date.now()) await sleep(time - Date.now());
}

// Presses at the first visit from the time `began`, and lifts after the last. Each event is stamped
// with when it was due, however late it's sent. `pixel` turns a visit's place into a pixel.
export async function play(tab, pixel, visits, began) {
  const sent = [];
  let due = began;
  async function send(type, { x, y }) {
    await sleepUntil(due);
    sent.push(tab.mouse(type, { ...pixel(x, y), timestamp: due / 1000 }));
  }

  for (const [index, visit] of visits.entries()) {
    await send(index === 0 ? "Pressed" : "Moved", visit);
    due += visit.time;
  }

  await send("Released", visits.at(-1));
  await Promise.all(sent);
}

// Holds the button down on one pixel. If `stallsBefore` is "Pressed" or "Released", the page stalls
// for 400, from 50 before that event.
export async function hold(tab, pixel, time, { stallsBefore } = {}) {
  const began = Date.now() + 50, dueAt = { Pressed: began, Released: began + time };
  await Promise.all([
    stallsBefore && sleepUntil(dueAt[stallsBefore] - 50).then(() => tab.run(stall, 400)),
    play(tab, () => pixel, [{ time }], began),
  ]);
}
