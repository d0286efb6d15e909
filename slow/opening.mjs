// Opens saved flowers on the pond by the real clock, which page tests don't have. See opening.sh.
import fs from "node:fs";
import { start } from "../test/support/chromium.mjs";
import { report } from "../test/support/report.mjs";

const [site, flowersFile, ...chromiumFlags] = process.argv.slice(2);
const open = await start(site, 15, chromiumFlags);

// This runs in the page, and returns how many seconds each frame took.
async function floatOpen() {
  await new Promise((resolve) => setTimeout(resolve, 2000));

  const frames = [];
  let last = performance.now();
  document.querySelector("[role=tab]:last-of-type").click();
  do {
    await new Promise(requestAnimationFrame);
    frames.push((performance.now() - last) / 1000);
    last = performance.now();
  } while (document.querySelector(".folds li:not(.open)"));
  return frames;
}

async function timeOpening(tab) {
  const frames = await tab.run(floatOpen);
  await tab.close();
  return { total: frames.reduce((sum, time) => sum + time), stall: Math.max(...frames) };
}

// Circles the middle at a radius of 20, three times a second. A move is done when the page has
// handled it, so the moves in the last ten seconds show whether the ink is keeping up.
async function rubForAMinute(tab) {
  await tab.click("Ink");
  await tab.rest();
  const pixel = await tab.view();
  await tab.mouse("Pressed", pixel(20, 0));

  const began = performance.now(), movesIn = [0, 0, 0, 0, 0, 0];
  for (let seconds = 0; seconds < 60; seconds = (performance.now() - began) / 1000) {
    const angle = 6 * Math.PI * seconds;
    await tab.mouse("Moved", pixel(20 * Math.cos(angle), 20 * Math.sin(angle)));
    movesIn[Math.floor(seconds / 10)] += 1;
  }

  await tab.mouse("Released", pixel(20, 0));
  const [first, last] = [movesIn[0] / 10, movesIn[5] / 10];
  report(last >= 0.75 * first, `rubbing takes ${first} moves a second, and ${last} after a minute`);
}

// A ratio to the blank flower depends little on the machine.
function compare(name, blank, inked, mostSlowdown) {
  report(
    inked.total <= mostSlowdown * blank.total,
    `${name} opens in ${inked.total.toFixed(0)} s, against ${blank.total.toFixed(0)} s blank, ` +
      `with stalls of up to ${inked.stall.toFixed(1)} s`,
  );
}

const [starBud, mostFolds, mostLayers] =
  fs.readFileSync(flowersFile, "utf8").trim().split("\n").map((line) => JSON.parse(line));
const openBlank = (flower) => open({ ...flower, strokes: [] });

const blankStar = await timeOpening(await openBlank(starBud));
const rubbed = await openBlank(starBud);
await rubForAMinute(rubbed);
compare("a rubbed Star bud", blankStar, await timeOpening(rubbed), 2);

for (const [name, flower, mostSlowdown] of [
  ["a full Star bud", starBud, 3],
  ["a full bud with 30 folds", mostFolds, 3],
  ["a full bud with 72 layers", mostLayers, 4],
]) {
  const blank = await timeOpening(await openBlank(flower));
  compare(name, blank, await timeOpening(await open(flower)), mostSlowdown);
}

process.exit();
