#!/usr/bin/env node
// Checks that only the mouse's left button folds, draws and squeezes. A page test can't hold down
// another.
import { setTimeout as sleep } from "node:timers/promises";
import { start } from "./support/chromium.mjs";
import { savedFlower } from "./support/flowers.mjs";
import { report } from "./support/report.mjs";

const open = await start(process.env.SITE, 5);

// The left button goes second, to show that the press was aimed at something that answers it.
async function expectOnlyTheLeftToWork(tab, name, pixel, time) {
  for (const button of ["right", "left"]) {
    const before = JSON.stringify(await savedFlower(tab));
    await tab.mouse("Pressed", { ...pixel, button });
    await sleep(time);
    await tab.mouse("Released", { ...pixel, button });
    await tab.rest();
    const hasChanged = JSON.stringify(await savedFlower(tab)) !== before;
    report(
      hasChanged === (button === "left"),
      `the ${button} button on ${name} ${hasChanged ? "changes" : "doesn't change"} the flower`,
    );
  }
}

const tab = await open({ kind: "lily" });
await expectOnlyTheLeftToWork(tab, "Petal 1", (await tab.view())(0, -800), 0);

await tab.click("Fold every petal");
await tab.click("Ink");
await tab.rest();
const [pixel, squeeze] = [await tab.view(), await tab.middleOf(".squeeze button")];
for (const type of ["Pressed", "Released"]) await tab.mouse(type, pixel(0, 0));
await expectOnlyTheLeftToWork(tab, "the squeeze button", squeeze, 1000);
await expectOnlyTheLeftToWork(tab, "the bud", pixel(100, 0), 1000);
process.exit();
