#!/usr/bin/env node
// Checks that a busy page doesn't change a stroke. Times are in milliseconds, and a tip is 1000
// from the middle.
import { setTimeout as sleep } from "node:timers/promises";
import { start } from "./support/chromium.mjs";
import { below, random } from "./support/dice.mjs";
import { openStarBud, openWetStarBud, savedFlower, takeDabs } from "./support/flowers.mjs";
import { distance, timeErrors, wandering } from "./support/hands.mjs";
import { hold, play, stall } from "./support/mouse.mjs";
import { report } from "./support/report.mjs";

const open = await start(process.env.SITE, 10);

// The page stalls just before the press, as it can while the pattern catches up.
async function aPressOnAStalledPageLosesNoTime(tab) {
  const pixel = (await tab.view())(0, 0);
  for (const time of [90, 1000]) {
    await hold(tab, pixel, time, { stallsBefore: "Pressed" });
    const [{ dwell }] = await takeDabs(tab);
    report(dwell >= time - 20, `a stalled page, pressed for ${time}: soaked for ${dwell}`);
  }
}

// A Star bud that has been shaded from top to bottom in one stroke, with Crimson in hand.
async function openShadedStar() {
  const dabs = Array.from({ length: 6650 }, (_, dab) => {
    const [x, y] = [Math.abs(((8 * dab + 300) % 1200) - 600) - 300, (500 * dab) / 6650 - 250];
    return { at: { x: 1000 * x, y: Math.round(1000 * y) }, dwell: 100 };
  });
  const tab = await openWetStarBud(open, [{ color: "indigo", brush: "medium", dabs }]);
  await tab.click("Crimson");
  return tab;
}

// Begins a stroke 300 after a squeeze ends. That stalls the page, and it's kept busy for a second
// in case it doesn't.
async function drawAfterASqueeze(tab, visits) {
  const [pixel, button] = [await tab.view(), await tab.middleOf(".squeeze button")];
  await tab.mouse("Pressed", button);
  await sleep(2000);
  const began = Date.now() + 300, sent = [tab.mouse("Released", button), tab.run(stall, 1000)];
  await play(tab, pixel, visits, began);
  await Promise.all(sent);
  return takeDabs(tab);
}

async function aRingStaysARing(tab) {
  const dabs = await drawAfterASqueeze(tab, Array.from({ length: 126 }, (_, move) => {
    const angle = (2 * Math.PI * move) / 125;
    return { x: 100 * Math.cos(angle), y: 100 * Math.sin(angle), time: move < 125 ? 8 : 0 };
  }));
  const radii = dabs.map(({ x, y }) => Math.hypot(x, y));
  const [nearest, farthest] = [Math.min(...radii), Math.max(...radii)];
  const twelfths = new Set(dabs.map(({ x, y }) => Math.floor((Math.atan2(y, x) * 6) / Math.PI)));
  const dwell = Math.max(...dabs.map((dab) => dab.dwell));
  report(
    dabs.length >= 75 && twelfths.size >= 12 && nearest >= 95 && farthest <= 105 && dwell <= 250,
    `a ring after a squeeze: ${dabs.length} dabs, ${nearest.toFixed(0)} to ` +
      `${farthest.toFixed(0)} from the middle, which soaked for up to ${dwell}`,
  );
}

// The hand slips by a pixel halfway through.
async function aTapSoaksForAsLongAsItLasted(tab, time) {
  const pixel = await tab.view(), slip = 1 / (pixel(1, 0).x - pixel(0, 0).x);
  const dabs = await drawAfterASqueeze(tab, [0, slip].map((x) => ({ x, y: 0, time: time / 2 })));
  report(
    dabs.length === 1 && Math.abs(dabs[0].dwell - time) <= 20,
    `a tap of ${time} after a squeeze: soaked for ${dabs.map((dab) => dab.dwell)}`,
  );
}

// This runs in the page. Each stall comes this long after the last, in a frame or between two.
async function stallInTurn(stalls) {
  for (const { after, time, isInFrame } of stalls) {
    await new Promise((resolve) => setTimeout(resolve, after));
    if (isInFrame) await new Promise(requestAnimationFrame);
    for (const until = performance.now() + time; performance.now() < until; );
  }
}

// The page stalls at random, from just before the stroke until after it.
async function drawOnABusyPage(tab, visits) {
  const pixel = await tab.view(), stalls = [];
  for (let left = lengthOf(visits) + 50; left > 0; ) {
    const [after, time] = [200 * random() ** 3, 30 * 40 ** random()];
    stalls.push({ after, time, isInFrame: random() < 0.5 });
    left -= after + time;
  }

  await Promise.all([tab.run(stallInTurn, stalls), play(tab, pixel, visits, Date.now() + 50)]);
  return takeDabs(tab);
}

const lengthOf = (visits) => visits.reduce((sum, visit) => sum + visit.time, 0);

// It crosses the bud once, and now and then it rests and then darts on.
function weaving() {
  const [height, turns] = [50 + 150 * random(), 1 + 2 * random()], visits = [];
  for (let x = -300; x < 300; ) {
    const rests = random() < 0.05;
    const y = height * Math.sin((turns * Math.PI * x) / 300);
    visits.push({ x, y, time: rests ? 600 * random() : 1 + 15 * random() });
    x += rests ? 40 : 12 * random();
  }

  return visits;
}

const tapping = () => Array.from({ length: 1 + below(4) }, () => (
  { x: 3 * random(), y: 3 * random(), time: 10 * 40 ** random() }
));

function distanceToPath(spot, visits) {
  return Math.min(...visits.map((to, index) => {
    const from = visits[index - 1] ?? to, [across, down] = [to.x - from.x, to.y - from.y];
    const along = ((spot.x - from.x) * across + (spot.y - from.y) * down) / distance(from, to) ** 2;
    const share = Math.min(Math.max(along || 0, 0), 1);
    return distance(spot, { x: from.x + share * across, y: from.y + share * down });
  }));
}

// Dabs are laid 8 apart, so they can cut a corner by that much.
async function inkKeepsToTheBrushAndItsTime(tab, hand) {
  const visits = hand(), dabs = await drawOnABusyPage(tab, visits);
  const astray = Math.max(...dabs.map((dab) => distanceToPath(dab, visits)));
  const { short, extra } = timeErrors(visits, dabs);
  report(
    astray <= 8 && short <= 20 && extra <= 20,
    `${hand.name} on a busy page: ${astray.toFixed(1)} astray, ${short.toFixed(1)} short, ` +
      `${extra.toFixed(1)} extra`,
  );
}

async function aBusyPageGivesTheSameLineAsAnIdleOne(tab) {
  const visits = weaving(), busy = await drawOnABusyPage(tab, visits);
  await play(tab, await tab.view(), visits, Date.now());
  const idle = await takeDabs(tab);
  const isAlike = (dab, index) =>
    distance(dab, idle[index]) < 0.1 && Math.abs(dab.dwell - idle[index].dwell) <= 20;
  report(
    busy.length === idle.length && busy.every(isAlike),
    `a busy page laid ${busy.length} dabs, which should be like an idle one's ${idle.length}`,
  );
}

// If the page heard only of where it ended, it would take this drag for a tap.
async function aDragThatComesBackFoldsNothing() {
  const tab = await open({ kind: "lily" }), pixel = await tab.view();
  const visits = [800, 700, 500, 700, 800].map((y) => ({ x: 0, y, time: 20 }));
  await Promise.all([tab.run(stall, 1000), play(tab, pixel, visits, Date.now() + 100)]);
  const { folds = [] } = await savedFlower(tab);
  report(folds.length === 0, `a drag that came back on a stalled page made ${folds.length} folds`);
  await tab.close();
}

// Such a browser gives just the last of the moves that the page was too busy for.
async function aBrowserThatReportsNoPathStillDraws(tab) {
  await tab.run(() => delete PointerEvent.prototype.getCoalescedEvents);
  const visits = [-200, -100, 0, 100, 200].map((x) => ({ x, y: 0, time: 50 }));
  const dabs = await drawOnABusyPage(tab, visits), dwell = Math.max(...dabs.map((it) => it.dwell));
  report(
    dabs.length >= 50 && dwell <= lengthOf(visits) + 20,
    `with no path reported, a line has ${dabs.length} dabs, which soaked for up to ${dwell}`,
  );
}

await aDragThatComesBackFoldsNothing();

const bud = await openStarBud(open);
await aPressOnAStalledPageLosesNoTime(bud);
for (let round = 0; round < 3; round++) {
  for (const hand of [tapping, tapping, weaving, wandering]) {
    await inkKeepsToTheBrushAndItsTime(bud, hand);
  }

  await aBusyPageGivesTheSameLineAsAnIdleOne(bud);
}

await aBrowserThatReportsNoPathStillDraws(bud);
await bud.close();

const shaded = await openShadedStar();
await aRingStaysARing(shaded);
for (const time of [90, 1000]) await aTapSoaksForAsLongAsItLasted(shaded, time);
process.exit();
