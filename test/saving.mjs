#!/usr/bin/env node
// Checks that a save that fails costs no flower that had been saved. A page test's full storage
// refuses every write, but a real one takes those that fit, and so may take just part of a change.
import { start } from "./support/chromium.mjs";
import { below } from "./support/dice.mjs";
import { report } from "./support/report.mjs";

const open = await start(process.env.SITE, 10);
const offer = "Bring back my last flower";

// This runs in the page. Other data takes all of the storage but this many characters.
function fillStorage(room) {
  let size = 0;
  for (let more = 1 << 23; more > 0; more >>= 1) {
    try {
      localStorage.other = "x".repeat(size + more);
      size += more;
    } catch {}
  }

  localStorage.other = "x".repeat(Math.max(size - room, 0));
}

// This runs in the page. The browser takes this many more writes, and then refuses all the rest.
function refuseWritesAfter(count) {
  const setItem = (window.trueSetItem ??= Storage.prototype.setItem);
  Storage.prototype.setItem = function (...values) {
    if (count-- <= 0) throw new DOMException("Refused", "QuotaExceededError");
    setItem.apply(this, values);
  };
}

const makeRoom = (tab) => tab.run(() => {
  Storage.prototype.setItem = window.trueSetItem ?? Storage.prototype.setItem;
  localStorage.removeItem("other");
});

const shows = (tab, words) => tab.run((text) => document.body.textContent.includes(text), words);
const saysUnsaved = (tab) => shows(tab, "Your changes couldn't be saved");

// The flower on the stage, which is told by its kind and its number of strokes.
async function flowerShown(tab) {
  await tab.click("Ink");
  const wet = await tab.run(() => document.querySelector(".dry p").textContent);
  await tab.click("Fold");
  const kind = await tab.run(() => document.querySelector("[aria-pressed=true]").textContent);
  return { kind, strokes: parseInt(wet) || 0 };
}

const nameOf = (flower) => (flower ? `${flower.kind} ${flower.strokes}` : "none");
const namesOf = ({ shown, kept }) => `${nameOf(shown)}, keeping ${nameOf(kept)}`;

// What a reload gives. To see the kept flower, this makes room and brings it back for a moment.
async function reloaded(tab) {
  await tab.reload();
  const shown = await flowerShown(tab);
  await makeRoom(tab);
  if (!(await shows(tab, offer))) return { shown };
  await tab.click(offer);
  const kept = await flowerShown(tab);
  await tab.click("Undo");
  return { shown, kept };
}

async function expectAfterReload(tab, name, wanted) {
  const found = namesOf(await reloaded(tab));
  report(found === wanted, `${name}: ${found}`);
}

// Draws along the middle of a bud, from one place to another.
async function inkBud(tab, from, to) {
  if (await shows(tab, "Fold every petal")) await tab.click("Fold every petal");
  await tab.click("Ink");
  await tab.rest();
  const pixel = await tab.view();
  await tab.mouse("Pressed", pixel(from, 0));
  for (const type of ["Moved", "Released"]) await tab.mouse(type, pixel(to, 0));
  await tab.click("Fold");
}

async function bringingBackLosesNothing() {
  const tab = await open({ kind: "star" });
  await inkBud(tab, -300, 300);
  await tab.click("Lily");
  await tab.run(fillStorage, 0);
  await inkBud(tab, 0, 0);
  await tab.click(offer);
  report(await saysUnsaved(tab), "the page says that bringing back wasn't saved");
  await expectAfterReload(tab, "bringing back with no room", "Lily 0, keeping Star 1");
  await tab.close();
}

async function undoingLosesNothing(getsRoom) {
  const tab = await open({ kind: "lily" });
  await inkBud(tab, 0, 0);
  await tab.click("Star");
  await inkBud(tab, -300, 300);
  await tab.click("Lotus");
  await tab.run(fillStorage, 0);
  const controlZ = { type: "keyDown", key: "z", code: "KeyZ", modifiers: 2 };
  await tab.ask("Input.dispatchKeyEvent", controlZ);
  report(await saysUnsaved(tab), "the page says that undoing wasn't saved");
  if (getsRoom) {
    await makeRoom(tab);
    await inkBud(tab, 0, 0);
    await expectAfterReload(tab, "the next change once there's room", "Star 2, keeping Lily 1");
  } else {
    await expectAfterReload(tab, "undoing with no room", "Lotus 0, keeping Star 1");
  }

  await tab.close();
}

// Does one thing. `desk` is what the person should have, and the result is what they should have
// next.
async function doSomething(tab, desk) {
  const { shown, kept, past, future } = desk, keptNext = shown.strokes > 0 ? shown : kept;
  const changed = (change) => ({ ...desk, ...change, past: desk, future: undefined });
  const acts = [
    [shown.strokes < 4, async () => {
      await tab.click("Ink");
      const pixel = await tab.middleOf("#surface");
      for (const type of ["Pressed", "Released"]) await tab.mouse(type, pixel);
      return changed({ shown: { ...shown, strokes: shown.strokes + 1 } });
    }],
    [shown.strokes > 0, async () => {
      const kind = ["Lily", "Lotus", "Star"].filter((it) => it !== shown.kind)[below(2)];
      await tab.click(kind);
      return changed({ shown: { kind, strokes: 0 }, kept: keptNext });
    }],
    [shown.strokes > 1, async () => {
      await tab.click("Wash off the ink");
      return changed({ shown: { ...shown, strokes: 0 } });
    }],
    [kept && nameOf(kept) !== nameOf(shown), async () => {
      await tab.click(offer);
      return changed({ shown: kept, kept: keptNext });
    }],
    [past, async () => (await tab.click("Undo"), { ...past, future: desk })],
    [future, async () => (await tab.click("Redo"), future)],
  ].filter(([isOffered]) => isOffered);
  await tab.click("Fold");
  return acts[below(acts.length)][1]();
}

// The room comes and goes. A change counts as saved unless the page says that it wasn't.
async function aReloadGivesWhatWasLastSavedTogether() {
  const tab = await open({ kind: "lily" });
  let desk = { shown: { kind: "Lily", strokes: 0 } }, failures = 0;
  for (let round = 0; round < 40; round++) {
    let saved = desk;
    for (let left = 1 + below(5); left > 0; left--) {
      await makeRoom(tab);
      const trouble = left > 2 ? 0 : below(9);
      if (trouble > 4) await tab.run(refuseWritesAfter, below(2));
      else if (trouble > 0) await tab.run(fillStorage, below(2) * below(200));

      desk = await doSomething(tab, desk);
      if (!(await saysUnsaved(tab))) saved = desk;
      else if (trouble > 0) failures += 1;
      else report(false, `${namesOf(desk)} wasn't saved, though there was room`);
    }

    desk = await reloaded(tab);
    report(namesOf(desk) === namesOf(saved), `saved ${namesOf(saved)}, and got ${namesOf(desk)}`);
  }

  report(failures >= 15, `${failures} of those saves failed`);
}

await bringingBackLosesNothing();
for (const getsRoom of [false, true]) await undoingLosesNothing(getsRoom);
await aReloadGivesWhatWasLastSavedTogether();
process.exit();
