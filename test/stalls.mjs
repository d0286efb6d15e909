#!/usr/bin/env node
// Checks that a busy page doesn't change a stroke. Times are in milliseconds, and a tip is 1000 from
// the middle.
import { setTimeout as sleep } from "node:timers/promises";
import { start } from "./support/chromium.mjs";
import { openStarBud, report, savedFlower, stall, takeDabs } from "./support/screen.mjs";

const open = await start(process.env.SITE, 10);

// The page stalls for 400 just before the press, as it can while the pattern catches up. As with a
// real mouse, each event says when it happened, and doesn't wait for the page.
async function aPressOnAStalledPageLosesNoTime(tab) {
  const pixel = (await tab.view())(0, 0);
  for (const time of [90, 1000]) {
    const sent = [tab.run(stall)], stamps = [];
    for (const [type, wait] of [["Pressed", 50], ["Released", time]]) {
      await sleep(wait);
      stamps.push(Date.now());
      sent.push(tab.mouse(type, { ...pixel, timestamp: stamps.at(-1) / 1000 }));
    }

    await Promise.all(sent);
    const [{ dwell }] = await takeDabs(tab), held = stamps[1] - stamps[0];
    report(dwell >= held - 20, `a stalled page, pressed for ${held}: soaked for ${dwell}`);
  }
}

// The brush stays at each visit's `x` and `y` for its `time`, starting at the time `began`. Each
// event is stamped with when it was due, however late it's sent.
async function play(tab, pixel, visits, began) {
  const sent = [];
  let due = began;
  async function send(type, { x, y }) {
    if (due > Date.now()) await sleep(due - Date.now());
    sent.push(tab.mouse(type, { ...pixel(x, y), timestamp: due / 1000 }));
  }

  for (const [index, visit] of visits.entries()) {
    await send(index === 0 ? "Pressed" : "Moved", visit);
    due += visit.time;
  }

  await send("Released", visits.at(-1));
  await Promise.all(sent);
}

// Undoes the last stroke, and returns its dabs.
async function undoStroke(tab) {
  const { dabs } = (await savedFlower(tab)).strokes.at(-1);
  await tab.click("Undo");
  return dabs.map(({ at, dwell }) => ({ x: at.x / 1000, y: at.y / 1000, dwell }));
}

// A Star bud that has been shaded from top to bottom in one stroke, with Crimson in hand.
async function openShadedStar() {
  const blank = await openStarBud(open), bud = await savedFlower(blank);
  await blank.close();

  const dabs = Array.from({ length: 6650 }, (_, dab) => {
    const [x, y] = [Math.abs(((8 * dab + 300) % 1200) - 600) - 300, (500 * dab) / 6650 - 250];
    return { at: { x: 1000 * x, y: Math.round(1000 * y) }, dwell: 100 };
  });
  const strokes = [{ color: "indigo", brush: "medium", dabs }];
  const tab = await open({ ...bud, strokes, wet_count: 1 });
  await tab.rest();
  await tab.click("Crimson");
  return tab;
}

// Begins a stroke 300 after a squeeze ends. That stalls the page, and it's kept busy for a second
// in case it doesn't.
async function drawAfterASqueeze(tab, visits) {
  const [pixel, button] = [await tab.view(), await tab.middleOf(".squeeze button")];
  await tab.mouse("Pressed", button);
  await sleep(2000);
  const began = Date.now() + 300, sent = [tab.mouse("Released", button), tab.run(stall, 1000)];
  await play(tab, pixel, visits, began);
  await Promise.all(sent);
  return undoStroke(tab);
}

async function aRingStaysARing(tab) {
  const dabs = await drawAfterASqueeze(tab, Array.from({ length: 126 }, (_, move) => {
    const angle = (2 * Math.PI * move) / 125;
    return { x: 100 * Math.cos(angle), y: 100 * Math.sin(angle), time: move < 125 ? 8 : 0 };
  }));
  const radii = dabs.map(({ x, y }) => Math.hypot(x, y));
  const [nearest, farthest] = [Math.min(...radii), Math.max(...radii)];
  const twelfths = new Set(dabs.map(({ x, y }) => Math.floor((Math.atan2(y, x) * 6) / Math.PI)));
  const dwell = Math.max(...dabs.map((dab) => dab.dwell));
  report(
    dabs.length >= 75 && twelfths.size >= 12 && nearest >= 95 && farthest <= 105 && dwell <= 250,
    `a ring after a squeeze: ${dabs.length} dabs, ${nearest.toFixed(0)} to ` +
      `${farthest.toFixed(0)} from the middle, which soaked for up to ${dwell}`,
  );
}

// The hand slips by a pixel halfway through.
async function aTapSoaksForAsLongAsItLasted(tab, time) {
  const pixel = await tab.view(), slip = 1 / (pixel(1, 0).x - pixel(0, 0).x);
  const dabs = await drawAfterASqueeze(tab, [0, slip].map((x) => ({ x, y: 0, time: time / 2 })));
  report(
    dabs.length === 1 && Math.abs(dabs[0].dwell - time) <= 20,
    `a tap of ${time} after a squeeze: soaked for ${dabs.map((dab) => dab.dwell)}`,
  );
}

const bud = await openStarBud(open);
await aPressOnAStalledPageLosesNoTime(bud);
await bud.close();

const shaded = await openShadedStar();
await aRingStaysARing(shaded);
for (const time of [90, 1000]) await aTapSoaksForAsLongAsItLasted(shaded, time);
process.exit();
