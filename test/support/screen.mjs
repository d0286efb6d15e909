// A screen of any frame rate, on a clock that moves only when it's told to. A page test's clock
// moves in whole milliseconds, and a real one doesn't.
import { takeDabs } from "./flowers.mjs";

// This runs in the page.
function takeTheClock() {
  let now = Math.ceil(performance.now()), waiting = new Map(), lastId = 1e9;
  performance.now = () => now;
  Object.defineProperty(Event.prototype, "timeStamp", { get: () => now });
  window.requestAnimationFrame = (draw) => (waiting.set(++lastId, draw), lastId);
  window.cancelAnimationFrame = (id) => waiting.delete(id);

  const channel = new MessageChannel();
  const letThePageRun = () => new Promise((resolve) => {
    channel.port1.onmessage = resolve;
    channel.port2.postMessage(null);
  });

  // The result moves the clock to so many milliseconds from now, through every frame on the way.
  window.startFrames = (rate) => {
    const began = now;
    let frame = 1;
    return async (time) => {
      await letThePageRun();
      for (; (frame * 1000) / rate <= time; frame++) {
        now = began + (frame * 1000) / rate;
        const due = [...waiting.values()];
        waiting.clear();
        for (const draw of due) draw(now);
        await letThePageRun();
      }

      now = began + time;
    };
  };
}

// This runs in the page.
async function drawStroke(rate, visits) {
  const surface = document.querySelector("#surface"), { a, e, f } = surface.getScreenCTM();
  const send = (type, { x, y }) => surface.dispatchEvent(new PointerEvent(type, {
    bubbles: true, pointerId: 1, clientX: e + 1000 * a * x, clientY: f + 1000 * a * y,
  }));

  const goTo = startFrames(rate);
  let time = 0;
  for (const [index, visit] of visits.entries()) {
    send(index === 0 ? "pointerdown" : "pointermove", visit);
    await goTo((time += visit.time));
  }

  const readout = document.querySelector(".readout").textContent;
  send("pointerup", visits.at(-1));
  await goTo(time);
  return readout;
}

// This runs in the page. The press comes a third of the way through a frame.
async function holdSqueeze(rate, time) {
  const button = document.querySelector(".squeeze button");
  const send = (type) =>
    button.dispatchEvent(new PointerEvent(type, { bubbles: true, pointerId: 1 }));

  const goTo = startFrames(rate), began = 1000 / rate / 3;
  await goTo(began);
  send("pointerdown");
  await goTo(began + time);
  send("pointerup");
  await goTo(began + time);
}

// This runs in the page.
async function timeUntil(rate, selector, most) {
  const goTo = startFrames(rate);
  for (let frame = 1; (frame * 1000) / rate <= most; frame++) {
    await goTo((frame * 1000) / rate);
    if (document.querySelector(selector)) return (frame * 1000) / rate;
  }

  return null;
}

export async function screenFor(tab) {
  await tab.run(takeTheClock);
  return {
    // The brush stays at each visit's `x` and `y` for its `time`. The result has what the page said
    // just before the brush lifted.
    async draw(rate, visits) {
      const readout = await tab.run(drawStroke, rate, visits);
      return { readout, dabs: await takeDabs(tab) };
    },

    squeeze: (rate, time) => tab.run(holdSqueeze, rate, time),

    // How long it takes for the page to have a match, or Infinity if that's longer than `most`.
    timeUntil: async (rate, selector, most) =>
      (await tab.run(timeUntil, rate, selector, most)) ?? Infinity,
  };
}
