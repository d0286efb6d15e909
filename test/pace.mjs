#!/usr/bin/env node
// Checks that the paper and the view move at the same pace on screens of any frame rate.
import { start } from "./support/chromium.mjs";
import { openStarBud } from "./support/flowers.mjs";
import { report } from "./support/report.mjs";
import { screenFor } from "./support/screen.mjs";

// How long the view takes to back away from a bud, and its last fold to open and then to close.
async function timeTheStage(tab, screen, rate) {
  await tab.click("Ink");
  await screen.draw(rate, [{ x: 0, y: 0, time: 0 }]);
  await tab.click("Float");
  const backing = await screen.timeUntil(rate, ".folds .moving", 2000);
  const opening = await screen.timeUntil(rate, ".folds .open", 3000);
  await tab.click("Fold it again");
  const closing = await screen.timeUntil(rate, ".folds .closed:last-child", 2000);
  return [backing, opening, closing];
}

// The times are in milliseconds. A move can start and end a frame or two late.
async function theStageKeepsItsPace(tab, screen, rate) {
  const times = await timeTheStage(tab, screen, rate);
  report(
    [711, 1250, 600].every((due, move) => Math.abs(times[move] - due) <= 3 + 4000 / rate),
    `${rate} frames a second: the stage's moves take ${times.map(Math.round).join(", ")}`,
  );
}

const tab = await openStarBud(await start(process.env.SITE, 10));
const screen = await screenFor(tab);
for (const rate of [29.97, 60, 144, 240, 640, 1000, 1300]) {
  await theStageKeepsItsPace(tab, screen, rate);
}

process.exit();
