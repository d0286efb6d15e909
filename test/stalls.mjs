#!/usr/bin/env node
// Checks that a stroke loses no time when the page is busy as it begins. Times are in milliseconds.
import { setTimeout as sleep } from "node:timers/promises";
import { start } from "./support/chromium.mjs";
import { openStarBud, report, stall, takeDabs } from "./support/screen.mjs";

// The page stalls for 400 just before the press, as it can while the pattern catches up. As with a
// real mouse, each event says when it happened, and doesn't wait for the page.
async function aPressOnAStalledPageLosesNoTime(tab) {
  const pixel = (await tab.view())(0, 0);
  for (const time of [90, 1000]) {
    const sent = [tab.run(stall)], stamps = [];
    for (const [type, wait] of [["Pressed", 50], ["Released", time]]) {
      await sleep(wait);
      stamps.push(Date.now());
      sent.push(tab.mouse(type, { ...pixel, timestamp: stamps.at(-1) / 1000 }));
    }

    await Promise.all(sent);
    const [{ dwell }] = await takeDabs(tab), held = stamps[1] - stamps[0];
    report(dwell >= held - 20, `a stalled page, pressed for ${held}: soaked for ${dwell}`);
  }
}

await aPressOnAStalledPageLosesNoTime(await openStarBud(await start(process.env.SITE, 5)));
process.exit();
