#!/usr/bin/env node
// Checks that a squeeze counts the time for which it was held, on screens of any frame rate and on
// a real clock. Times are in milliseconds.
import { start } from "./support/chromium.mjs";
import { openWetStarBud, rings, savedFlower } from "./support/flowers.mjs";
import { hold } from "./support/mouse.mjs";
import { report } from "./support/report.mjs";
import { screenFor } from "./support/screen.mjs";

const open = await start(process.env.SITE, 10);

const dwells = async (tab) =>
  (await savedFlower(tab)).strokes.flatMap(({ dabs }) => dabs.map(({ dwell }) => dwell));

// `squeeze` returns how long it held the button.
async function expectAllTheTime(tab, name, squeeze) {
  const before = await dwells(tab), time = await squeeze();
  const gains = (await dwells(tab)).map((dwell, dab) => dwell - before[dab]);
  const [least, most] = [Math.min(...gains), Math.max(...gains)];
  report(
    gains.length === before.length && least >= time - 20 && most <= time + 20,
    `${name}, held for ${time}: ${gains.length} dabs gained ${least} to ${most}`,
  );
}

async function holdTheButton(tab, time, options) {
  await hold(tab, await tab.middleOf(".squeeze button"), time, options);
  return time;
}

// This runs in the page. A window that loses the focus, as it does when its tab is about to be
// hidden, has to end the squeeze and keep it.
async function squeezeAndLeave() {
  const press = new PointerEvent("pointerdown", { bubbles: true, pointerId: 1 });
  document.querySelector(".squeeze button").dispatchEvent(press);
  await new Promise((resolve) => setTimeout(resolve, 300));
  const time = Math.round(performance.now() - press.timeStamp);
  dispatchEvent(new Event("blur"));
  await new Promise((resolve) => setTimeout(resolve, 300));
  return time;
}

for (const [name, count] of [["a full Star bud", 80], ["a tenth of that ink", 8]]) {
  const tab = await openWetStarBud(open, rings(count));
  await expectAllTheTime(tab, `a real clock and ${name}`, () => holdTheButton(tab, 5000));
  await tab.close();
}

const tab = await openWetStarBud(open, rings(1));
for (const type of ["Pressed", "Released"]) {
  const name = `a page that has stalled when it's ${type.toLowerCase()}`;
  await expectAllTheTime(tab, name, () => holdTheButton(tab, 1000, { stallsBefore: type }));
}

await expectAllTheTime(tab, "a window that's left", () => tab.run(squeezeAndLeave));
await tab.close();

const ringed = await openWetStarBud(open, rings(1)), screen = await screenFor(ringed);
for (const rate of [1, 30, 60, 143.9, 240, 1000]) {
  await expectAllTheTime(ringed, `${rate} frames a second`, async () => {
    await screen.squeeze(rate, 5000);
    return 5000;
  });
}

process.exit();
