// Draws and squeezes by the real clock, which page tests don't have. See inking.sh. Times are in
// milliseconds.
import { setTimeout as sleep } from "node:timers/promises";
import { start } from "../test/support/chromium.mjs";
import { openStarBud, openWetStarBud, rings, savedFlower } from "../test/support/flowers.mjs";
import { report } from "../test/support/report.mjs";

const open = await start(process.argv[2], 15, ["--disable-gpu"]);

// This runs in the page. It notes each frame, and when each of the pattern's batches changes.
function watch() {
  const seen = (window.seen = { frames: [performance.now()], changes: new Map() });
  (async () => {
    while (window.seen === seen) {
      await new Promise(requestAnimationFrame);
      seen.frames.push(performance.now());
    }
  })();

  new MutationObserver((records) => {
    for (const batch of new Set(records.map(({ target }) => target.closest(".ink")))) {
      if (batch) seen.changes.set(batch, [...(seen.changes.get(batch) ?? []), performance.now()]);
    }
  }).observe(document.querySelector(".pattern"), { subtree: true, attributeFilter: ["d"] });
}

// This runs in the page. What a batch shows is oldest just before its next change is painted, and
// was worked out at most a frame before its last one.
function measure() {
  const { frames, changes } = window.seen;
  const gaps = (times) => times.slice(1).map((time, index) => time - times[index]);
  const ages = [...changes.values()].flatMap((times) => times.slice(1).map((time, last) => (
    (frames.find((frame) => frame > time) ?? time)
      - (frames.findLast((frame) => frame < times[last]) ?? times[last])
  )));
  return {
    rate: Math.round((1000 * (frames.length - 1)) / (frames.at(-1) - frames[0])),
    stall: Math.round(Math.max(...gaps(frames))),
    trail: ages.length > 0 ? Math.round(Math.max(...ages)) : Infinity,
  };
}

// Spirals in from near the bud's edge at this speed, where a tip is 1000 from the middle. The
// result has the measures for each five seconds.
async function draw(tab, seconds, speed) {
  const pixel = await tab.view(), began = performance.now(), measures = [];
  const elapsed = () => (performance.now() - began) / 1000;
  await tab.mouse("Pressed", pixel(300, 0));
  for (let part = 5; part <= seconds; part += 5) {
    await tab.run(watch);
    for (let time = elapsed(); time < part; time = elapsed()) {
      const radius = 300 - (200 * time) / seconds, angle = (speed * time) / 200;
      await tab.mouse("Moved", pixel(radius * Math.cos(angle), radius * Math.sin(angle)));
    }

    measures.push(await tab.run(measure));
  }

  await tab.mouse("Released", pixel(0, 0));
  const dabs = (await savedFlower(tab)).strokes.flatMap((stroke) => stroke.dabs).length;
  await tab.close();
  const [rates, trails] = [measures.map((it) => it.rate), measures.map((it) => it.trail)];
  return { dabs, rate: Math.min(...rates), trail: Math.max(...trails) };
}

async function openLace() {
  const tab = await open({ kind: "lily" });
  for (const button of ["Lace", "Ink"]) await tab.click(button);
  await tab.rest();
  return tab;
}

async function openCleanLace() {
  const tab = await openLace();
  await tab.run(() => document.querySelector(".clean-heart").click());
  return tab;
}

// The slow lines soak through every layer, and leave the flower with nearly a tenth of its ink.
for (const [name, opened, brush, seconds, speed] of [
  ["the Lace", openLace, "Medium", 5, 450],
  ["the Lace", openLace, "Medium", 20, 900],
  ["the Lace", openLace, "Broad", 45, 54],
  ["the Lace with a clean Heart", openCleanLace, "Medium", 5, 450],
  ["a blank Star bud", () => openStarBud(open), "Broad", 100, 60],
]) {
  const tab = await opened();
  await tab.click(brush);
  const { dabs, rate, trail } = await draw(tab, seconds, speed);
  report(
    (!name.startsWith("the Lace") || rate > 45) && (dabs > 800 || trail <= 500),
    `drawing on ${name} for ${seconds} s, to ${dabs} dabs: ${rate} frames a second` +
      (dabs > 800 ? "" : `, and the pattern trails by ${trail}`),
  );
}

// These rings have nearly soaked through already, and go on spreading for the whole squeeze.
for (const brush of ["fine", "broad"]) {
  const tab = await openWetStarBud(open, rings(8, { dwell: 1400, brush }));
  const button = await tab.middleOf(".squeeze button");
  await tab.run(watch);
  await tab.mouse("Pressed", button);
  await sleep(2500);
  await tab.mouse("Released", button);
  await sleep(1000);
  const { stall, trail } = await tab.run(measure);
  report(
    stall <= 500 && trail <= 500,
    `squeezing a tenth of the ink, in ${brush} lines: stalls for ${stall}, and trails by ${trail}`,
  );
  await tab.close();
}

process.exit();
