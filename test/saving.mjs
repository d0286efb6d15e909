#!/usr/bin/env node
// Checks that a save that fails costs no flower that had been saved. A page test's full storage
// refuses every write, but a real one takes those that fit, and so may take just part of a change.
import { start } from "./support/chromium.mjs";
import { report } from "./support/screen.mjs";

const open = await start(process.env.SITE, 10);
const offer = "Bring back my last flower";

// This runs in the page. Other data takes all of the storage but this many characters.
function fillStorage(room) {
  let size = 0;
  for (let more = 1 << 23; more > 0; more >>= 1) {
    try {
      localStorage.other = "x".repeat(size + more);
      size += more;
    } catch {}
  }

  localStorage.other = "x".repeat(Math.max(size - room, 0));
}

const makeRoom = (tab) => tab.run(() => localStorage.removeItem("other"));

const shows = (tab, words) => tab.run((text) => document.body.textContent.includes(text), words);
const saysUnsaved = (tab) => shows(tab, "Your changes couldn't be saved");

// The flower on the stage, which is told by its kind and its number of strokes.
async function flowerShown(tab) {
  await tab.click("Ink");
  const wet = await tab.run(() => document.querySelector(".dry p").textContent);
  await tab.click("Fold");
  const kind = await tab.run(() => document.querySelector("[aria-pressed=true]").textContent);
  return { kind, strokes: parseInt(wet) || 0 };
}

const nameOf = (flower) => (flower ? `${flower.kind} ${flower.strokes}` : "none");
const namesOf = ({ shown, kept }) => `${nameOf(shown)}, keeping ${nameOf(kept)}`;

// What a reload gives. To see the kept flower, this makes room and brings it back for a moment.
async function reloaded(tab) {
  await tab.reload();
  const shown = await flowerShown(tab);
  await makeRoom(tab);
  if (!(await shows(tab, offer))) return { shown };
  await tab.click(offer);
  const kept = await flowerShown(tab);
  await tab.click("Undo");
  return { shown, kept };
}

async function expectAfterReload(tab, name, wanted) {
  const found = namesOf(await reloaded(tab));
  report(found === wanted, `${name}: ${found}`);
}

// Draws along the middle of a bud, from one place to another.
async function inkBud(tab, from, to) {
  if (await shows(tab, "Fold every petal")) await tab.click("Fold every petal");
  await tab.click("Ink");
  await tab.rest();
  const pixel = await tab.view();
  await tab.mouse("Pressed", pixel(from, 0));
  for (const type of ["Moved", "Released"]) await tab.mouse(type, pixel(to, 0));
  await tab.click("Fold");
}

async function bringingBackLosesNothing() {
  const tab = await open({ kind: "star" });
  await inkBud(tab, -300, 300);
  await tab.click("Lily");
  await tab.run(fillStorage, 0);
  await inkBud(tab, 0, 0);
  await tab.click(offer);
  report(await saysUnsaved(tab), "the page says that bringing back wasn't saved");
  await expectAfterReload(tab, "bringing back with no room", "Lily 0, keeping Star 1");
  await tab.close();
}

async function undoingLosesNothing(getsRoom) {
  const tab = await open({ kind: "lily" });
  await inkBud(tab, 0, 0);
  await tab.click("Star");
  await inkBud(tab, -300, 300);
  await tab.click("Lotus");
  await tab.run(fillStorage, 0);
  await tab.ask("Input.dispatchKeyEvent", { type: "keyDown", key: "z", code: "KeyZ", modifiers: 2 });
  report(await saysUnsaved(tab), "the page says that undoing wasn't saved");
  if (getsRoom) {
    await makeRoom(tab);
    await inkBud(tab, 0, 0);
    await expectAfterReload(tab, "the next change once there's room", "Star 2, keeping Lily 1");
  } else {
    await expectAfterReload(tab, "undoing with no room", "Lotus 0, keeping Star 1");
  }

  await tab.close();
}

await bringingBackLosesNothing();
for (const getsRoom of [false, true]) await undoingLosesNothing(getsRoom);
process.exit();
