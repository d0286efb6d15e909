#!/usr/bin/env node
// Checks that the ink loses no time, on screens of any frame rate and on a real clock. Times are in
// milliseconds.
import { setTimeout as sleep } from "node:timers/promises";
import { start } from "./support/chromium.mjs";
import { random } from "./support/dice.mjs";
import { openStarBud, takeDabs } from "./support/flowers.mjs";
import { timeErrors, wandering } from "./support/hands.mjs";
import { report } from "./support/report.mjs";
import { screenFor } from "./support/screen.mjs";

const open = await start(process.env.SITE, 10, ["--disable-frame-rate-limit"]);
const rates = [60, 144, 240, 1000];

const still = (time) => [{ x: 0, y: 0, time }];

// A mouse that reports 120 times a second, and is at `across(seconds)`.
function moving(time, across) {
  const count = Math.round(time * 0.12);
  return Array.from({ length: count }, (_, move) => (
    { x: across((move * time) / count / 1000), y: 0, time: time / count }
  ));
}

const shaking = (time) => moving(time, (seconds) => 5 * Math.sin(6 * Math.PI * seconds));
const drawnIn = (rest) => [...moving(500, (seconds) => 600 * seconds - 300), ...still(rest)];

const dwellAt = (dabs, x) => dabs.find((dab) => Math.abs(dab.x - x) <= 4).dwell;

async function aPressGoesAsDeepAsItHadTimeFor(screen, rate) {
  for (const [hand, time, layers] of [[still, 1610, 13], [still, 1500, 12], [shaking, 1640, 13]]) {
    const { readout, dabs } = await screen.draw(rate, hand(time));
    report(
      readout === `Through ${layers} of 13 layers` && dabs[0].dwell >= 1560 === (layers === 13),
      `${rate} frames a second, ${hand.name} for ${time}: ${readout}`,
    );
  }
}

async function aPressSoaksForAsLongAsItLasted(screen, rate) {
  for (const time of [5000, 30_000]) {
    for (const hand of [still, shaking]) {
      const [{ dwell }] = (await screen.draw(rate, hand(time))).dabs;
      report(
        Math.abs(dwell - time) <= 20,
        `${rate} frames a second, ${hand.name} for ${time}: soaked for ${dwell}`,
      );
    }
  }
}

async function theLineBehindARestSoaksAlike(screen) {
  const behind = [];
  for (const rate of rates) {
    const [lifted, rested] =
      [await screen.draw(rate, drawnIn(0)), await screen.draw(rate, drawnIn(2000))];
    behind.push(dwellAt(rested.dabs, -60));
    report(
      dwellAt(rested.dabs, -250) === dwellAt(lifted.dabs, -250),
      `${rate} frames a second: a rest leaves the line's far end as it was`,
    );
  }

  report(
    Math.min(...behind) >= 800 && Math.max(...behind) - Math.min(...behind) <= 50,
    `the line behind a rest soaks for ${behind.join(", ")}`,
  );
}

// It keeps leaving a spot at the same point in a millisecond, so a fraction that was carried from
// one place to the next would always be taken from that spot.
function flicking() {
  const share = 0.3 + 0.4 * random();
  return Array.from({ length: 60 }, (_, move) => (
    move % 2 === 0 ? { x: 0, y: 0, time: 10 + share } : { x: 50, y: 0, time: 10 - share }
  ));
}

// These strokes are short, so they may lose only a rounding, or a long one would lose more than 20.
async function everySpotGetsItsTimeAndNoMore(screen, rate) {
  for (const hand of [wandering, flicking]) {
    const visits = hand(), { dabs } = await screen.draw(rate, visits);
    const { short, extra } = timeErrors(visits, dabs);
    report(
      short < 2 && extra < 2,
      `${rate} frames a second, ${hand.name}: ${short.toFixed(1)} short, ${extra.toFixed(1)} extra`,
    );
  }
}

// The line is drawn in an instant, so all that it gets is from the rest. The brush covers its last
// five dabs. Before those, each gets a twelfth of the rest less than the next.
async function aRestFeedsTheLineBehindItInFull(screen, rate) {
  const rest = 1000 + 1000 * random();
  const { dabs } = await screen.draw(rate, [{ x: -161, y: 0, time: 0 }, ...still(rest)]);
  const error = Math.max(...dabs.reverse().map(({ dwell }, behind) => (
    Math.abs(dwell - (behind < 5 ? rest : (rest * Math.max(12 - behind, 0)) / 12))
  )));
  report(error < 2, `${rate} frames a second: the line behind a rest is ${error.toFixed(1)} out`);
}

// This runs in the page. The tab is hidden for ten seconds of the press, and gets no frames then.
async function pressWhileHiddenAndShown() {
  const surface = document.querySelector("#surface"), { e, f } = surface.getScreenCTM();
  const send = (type) => surface.dispatchEvent(
    new PointerEvent(type, { bubbles: true, pointerId: 1, clientX: e, clientY: f }),
  );

  send("pointerdown");
  for (const [rate, time] of [[50, 200], [0, 10_000]]) {
    await startFrames(rate)(time);
    document.dispatchEvent(new Event("visibilitychange", { bubbles: true }));
  }

  await startFrames(50)(100);
  send("pointerup");
}

async function hiddenTimeIsNotLingering(tab) {
  await tab.run(pressWhileHiddenAndShown);
  const [{ dwell }] = await takeDabs(tab);
  report(Math.abs(dwell - 300) <= 1, `a press that was seen for 300: soaked for ${dwell}`);
}

// This runs in the page. It notes when each of these happened.
function timePresses() {
  window.heard = [];
  for (const type of ["pointerdown", "pointerup"]) {
    addEventListener(type, (event) => heard.push(event.timeStamp));
  }
}

// A busy machine is late with a press or its end, so this goes by the browser's own times.
async function aRealPressSoaksForAsLongAsItLasted(tab) {
  const pixel = await tab.view();
  await tab.run(timePresses);
  for (const hand of [still, shaking]) {
    const visits = hand(5000);
    await tab.mouse("Pressed", pixel(0, 0));
    let due = performance.now();
    for (const { x, y, time } of visits) {
      if ((due += time) < performance.now()) continue;
      await tab.mouse("Moved", pixel(x, y));
      await sleep(Math.max(due - performance.now(), 0));
    }

    await tab.mouse("Released", pixel(0, 0));
    const [down, up] = await tab.run(() => heard.splice(0));
    const [{ dwell }] = await takeDabs(tab), least = up - down;
    report(
      dwell >= least - 20 && dwell <= least + 1,
      `a real clock, ${hand.name} for ${least.toFixed(0)}: soaked for ${dwell}`,
    );
  }
}

const tab = await openStarBud(open);
await aRealPressSoaksForAsLongAsItLasted(tab);

const screen = await screenFor(tab);
for (const rate of rates) {
  await aPressGoesAsDeepAsItHadTimeFor(screen, rate);
  await aPressSoaksForAsLongAsItLasted(screen, rate);
}

await theLineBehindARestSoaksAlike(screen);
await hiddenTimeIsNotLingering(tab);

// These go from one frame a second to two thousand.
for (let octave = 0; octave < 11; octave++) {
  const rate = Math.round(100 * 2 ** (octave + random())) / 100;
  await everySpotGetsItsTimeAndNoMore(screen, rate);
  await aRestFeedsTheLineBehindItInFull(screen, rate);
}

process.exit();
