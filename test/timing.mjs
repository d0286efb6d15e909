#!/usr/bin/env node
// Checks that the page loses no time, on screens of any frame rate and on a real clock. Times are
// in milliseconds.
import { setTimeout as sleep } from "node:timers/promises";
import { start } from "./support/chromium.mjs";
import { openStarBud, screenFor, takeDabs } from "./support/screen.mjs";

const open = await start(process.env.SITE, 10, ["--disable-frame-rate-limit"]);
const rates = [60, 144, 240, 1000];

let hasFailed = false;

function report(passes, text) {
  hasFailed ||= !passes;
  console.log(`${passes ? "ok" : "FAILED"}: ${text}`);
}

const still = (time) => [{ x: 0, y: 0, time }];

// A mouse that reports 120 times a second, and is at `across(seconds)`.
function moving(time, across) {
  const count = Math.round(time * 0.12);
  return Array.from({ length: count }, (_, move) => (
    { x: across((move * time) / count / 1000), y: 0, time: time / count }
  ));
}

const shaking = (time) => moving(time, (seconds) => 5 * Math.sin(6 * Math.PI * seconds));
const drawnIn = (rest) => [...moving(500, (seconds) => 600 * seconds - 300), ...still(rest)];

const dwellAt = (dabs, x) => dabs.find((dab) => Math.abs(dab.x - x) <= 4).dwell;

async function aPressGoesAsDeepAsItHadTimeFor(screen, rate) {
  for (const [hand, time, layers] of [[still, 1610, 13], [still, 1500, 12], [shaking, 1640, 13]]) {
    const { readout, dabs } = await screen.draw(rate, hand(time));
    report(
      readout === `Through ${layers} of 13 layers` && dabs[0].dwell >= 1560 === (layers === 13),
      `${rate} frames a second, ${hand.name} for ${time}: ${readout}`,
    );
  }
}

async function aPressSoaksForAsLongAsItLasted(screen, rate) {
  for (const time of [5000, 30_000]) {
    for (const hand of [still, shaking]) {
      const [{ dwell }] = (await screen.draw(rate, hand(time))).dabs;
      report(
        Math.abs(dwell - time) <= 20,
        `${rate} frames a second, ${hand.name} for ${time}: soaked for ${dwell}`,
      );
    }
  }
}

async function theLineBehindARestSoaksAlike(screen) {
  const behind = [];
  for (const rate of rates) {
    const [lifted, rested] =
      [await screen.draw(rate, drawnIn(0)), await screen.draw(rate, drawnIn(2000))];
    behind.push(dwellAt(rested.dabs, -60));
    report(
      dwellAt(rested.dabs, -250) === dwellAt(lifted.dabs, -250),
      `${rate} frames a second: a rest leaves the line's far end as it was`,
    );
  }

  report(
    Math.min(...behind) >= 800 && Math.max(...behind) - Math.min(...behind) <= 50,
    `the line behind a rest soaks for ${behind.join(", ")}`,
  );
}

// This runs in the page. It notes the time just before and after the page hears each of these.
function timePresses() {
  window.heard = [];
  for (const type of ["pointerdown", "pointerup"]) {
    for (const isBefore of [true, false]) {
      addEventListener(type, () => heard.push(performance.now()), isBefore);
    }
  }
}

// A busy machine is late with a press or its end, so this goes by when the page heard them.
async function aRealPressSoaksForAsLongAsItLasted(tab) {
  const pixel = await tab.view();
  await tab.run(timePresses);
  for (const hand of [still, shaking]) {
    const visits = hand(5000);
    await tab.mouse("Pressed", pixel(0, 0));
    let due = performance.now();
    for (const { x, y, time } of visits) {
      if ((due += time) < performance.now()) continue;
      await tab.mouse("Moved", pixel(x, y));
      await sleep(Math.max(due - performance.now(), 0));
    }

    await tab.mouse("Released", pixel(0, 0));
    const [beforeDown, afterDown, beforeUp, afterUp] = await tab.run(() => heard.splice(0));
    const [{ dwell }] = await takeDabs(tab), least = beforeUp - afterDown;
    report(
      dwell >= least - 20 && dwell <= afterUp - beforeDown + 1,
      `a real clock, ${hand.name} for ${least.toFixed(0)}: soaked for ${dwell}`,
    );
  }
}

const tab = await openStarBud(open);
await aRealPressSoaksForAsLongAsItLasted(tab);

const screen = await screenFor(tab);
for (const rate of rates) {
  await aPressGoesAsDeepAsItHadTimeFor(screen, rate);
  await aPressSoaksForAsLongAsItLasted(screen, rate);
}

await theLineBehindARestSoaksAlike(screen);
process.exit(hasFailed ? 1 : 0);
