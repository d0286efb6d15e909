// A screen of any frame rate, on a clock that moves only when it's told to. A page test's clock
// moves in whole milliseconds, and a real one doesn't.

// This runs in the page.
function takeTheClock() {
  let now = Math.ceil(performance.now()), waiting = new Map(), lastId = 1e9;
  performance.now = () => now;
  Object.defineProperty(Event.prototype, "timeStamp", { get: () => now });
  window.requestAnimationFrame = (draw) => (waiting.set(++lastId, draw), lastId);
  window.cancelAnimationFrame = (id) => waiting.delete(id);

  const channel = new MessageChannel();
  const letThePageRun = () => new Promise((resolve) => {
    channel.port1.onmessage = resolve;
    channel.port2.postMessage(null);
  });

  // The result moves the clock to so many milliseconds from now, through every frame on the way.
  window.startFrames = (rate) => {
    const began = now;
    let frame = 1;
    return async (time) => {
      await letThePageRun();
      for (; (frame * 1000) / rate <= time; frame++) {
        now = began + (frame * 1000) / rate;
        const due = [...waiting.values()];
        waiting.clear();
        for (const draw of due) draw(now);
        await letThePageRun();
      }

      now = began + time;
    };
  };
}

// This runs in the page.
async function drawStroke(rate, visits) {
  const surface = document.querySelector("#surface"), { a, e, f } = surface.getScreenCTM();
  const send = (type, { x, y }) => surface.dispatchEvent(new PointerEvent(type, {
    bubbles: true, pointerId: 1, clientX: e + 1000 * a * x, clientY: f + 1000 * a * y,
  }));

  const goTo = startFrames(rate);
  let time = 0;
  for (const [index, visit] of visits.entries()) {
    send(index === 0 ? "pointerdown" : "pointermove", visit);
    await goTo((time += visit.time));
  }

  const readout = document.querySelector(".readout").textContent;
  send("pointerup", visits.at(-1));
  await goTo(time);
  return readout;
}

// This runs in the page. The press comes a third of the way through a frame.
async function holdSqueeze(rate, time) {
  const button = document.querySelector(".squeeze button");
  const send = (type) =>
    button.dispatchEvent(new PointerEvent(type, { bubbles: true, pointerId: 1 }));

  const goTo = startFrames(rate), began = 1000 / rate / 3;
  await goTo(began);
  send("pointerdown");
  await goTo(began + time);
  send("pointerup");
  await goTo(began + time);
}

// This runs in the page.
async function timeUntil(rate, selector, most) {
  const goTo = startFrames(rate);
  for (let frame = 1; (frame * 1000) / rate <= most; frame++) {
    await goTo((frame * 1000) / rate);
    if (document.querySelector(selector)) return (frame * 1000) / rate;
  }

  return null;
}

// This runs in the page.
export function stall(time = 400) {
  for (const until = performance.now() + time; performance.now() < until; );
}

// Opens a Star with every petal folded, on the Ink step.
export async function openStarBud(open) {
  const tab = await open({ kind: "star" });
  await tab.click("Fold every petal");
  await tab.click("Ink");
  await tab.rest();
  return tab;
}

export const savedFlower = (tab) => tab.run(() => JSON.parse(localStorage.flower));

// Opens a Star bud with this many wet rings of a hundred dabs, of which eighty are all that it
// holds. The dabs have soaked for different times, from `dwell` up.
export async function openWetStarBud(open, rings, { dwell = 0, brush = "medium" } = {}) {
  const blank = await openStarBud(open), bud = await savedFlower(blank);
  await blank.close();

  const strokes = Array.from({ length: rings }, (_, ring) => ({
    color: ["indigo", "crimson", "jade"][ring % 3],
    brush,
    dabs: Array.from({ length: 100 }, (_, dab) => {
      const [x, y] = [Math.cos, Math.sin].map((along) => (
        Math.round(2000 * (80 - ring) * along(ring) + 127_000 * along((dab * Math.PI) / 50))
      ));
      return { at: { x, y }, dwell: dwell + dab };
    }),
  }));
  const tab = await open({ ...bud, strokes, wet_count: rings });
  await tab.rest();
  return tab;
}

// Washes off the ink, and returns the dabs that its first stroke had. A tip is 1000 away.
export async function takeDabs(tab) {
  const { strokes } = await savedFlower(tab);
  await tab.click("Wash off the ink");
  return strokes[0].dabs.map(({ at, dwell }) => ({ x: at.x / 1000, y: at.y / 1000, dwell }));
}

export async function screenFor(tab) {
  await tab.run(takeTheClock);
  return {
    // The brush stays at each visit's `x` and `y` for its `time`. The result has what the page said
    // just before the brush lifted.
    async draw(rate, visits) {
      const readout = await tab.run(drawStroke, rate, visits);
      return { readout, dabs: await takeDabs(tab) };
    },

    squeeze: (rate, time) => tab.run(holdSqueeze, rate, time),

    // How long it takes for the page to have a match, or Infinity if that's longer than `most`.
    timeUntil: async (rate, selector, most) =>
      (await tab.run(timeUntil, rate, selector, most)) ?? Infinity,
  };
}

// Numbers from 0 to 1, which are the same on every run.
let seed = 1;
export const random = () => (seed = (seed * 48_271) % 2_147_483_647) / 2_147_483_647;

// Prints a result. One that fails makes the script fail when it exits.
export function report(passes, text) {
  if (!passes) process.exitCode = 1;
  console.log(`${passes ? "ok" : "FAILED"}: ${text}`);
}
