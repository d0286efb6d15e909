#!/usr/bin/env node
// Checks what Chromium paints with forced colors on, which is how high contrast reaches a page.
import { start } from "./support/chromium.mjs";
import { report } from "./support/report.mjs";
import { screenFor } from "./support/screen.mjs";

const open = await start(process.env.SITE, 10);

const inks = {
  Indigo: 0x1a2c86, Crimson: 0xb80f3c, Marigold: 0xe67e00,
  Jade: 0x0a7560, Violet: 0x64209a, Soot: 0x1d1b22,
};

// Each match's name and box. With `isText`, there's a box for each piece of text in it.
const boxesOf = (tab, selector, isText = false) => tab.run((query, ofText) => {
  const boxes = [];
  for (const element of document.querySelectorAll(query)) {
    const texts = [...element.childNodes].filter((node) => node.nodeType === 3 && node.data.trim());
    for (const node of ofText ? texts : [element]) {
      const range = new Range();
      range.selectNode(node);
      const { x, y, width, height } = (ofText ? range : node).getBoundingClientRect();
      boxes.push({ name: node.ariaLabel ?? node.textContent, x, y, width, height });
    }
  }

  return boxes;
}, selector, isText);

// WCAG's ratio, which goes from 1 to 21.
function contrast(one, other) {
  const [low, high] = [one, other].map(luminance).sort((a, b) => a - b);
  return (high + 0.05) / (low + 0.05);
}

function luminance(color) {
  const [red, green, blue] = color.map((value) => ((value / 255 + 0.055) / 1.055) ** 2.4);
  return 0.2126 * red + 0.7152 * green + 0.0722 * blue;
}

// The color that most of these pixels have.
function groundOf(pixels) {
  const groups = [...Map.groupBy(pixels, String).values()];
  return groups.reduce((most, group) => (group.length > most.length ? group : most))[0];
}

async function expectReadable(tab, name, selector) {
  const boxes = await boxesOf(tab, selector, true), pixels = await tab.pixelsIn(boxes);
  const faint = boxes.filter((_, index) => {
    const ground = groundOf(pixels[index]);
    return !pixels[index].some((pixel) => contrast(pixel, ground) >= 4.5);
  });
  report(
    boxes.length > 0 && faint.length === 0,
    `${name}: of ${boxes.length} texts, these can't be read: [${faint.map((it) => it.name)}]`,
  );
}

async function eachInkShowsItsColor(tab, scheme) {
  const wells = await boxesOf(tab, ".wells button"), pixels = await tab.pixelsIn(wells);
  const wrong = wells.filter(({ name }, index) => (
    groundOf(pixels[index]).reduce((sum, value) => 256 * sum + value) !== inks[name]
  ));
  report(
    wells.length === 6 && wrong.length === 0,
    `${scheme}: these inks don't show their colors: [${wrong.map((it) => it.name)}]`,
  );
}

// A row is marked by the color to the left of its words.
async function theSoakedRowsAreMarked(tab, scheme) {
  const rows = await boxesOf(tab, ".probe li");
  const marks = await tab.pixelsIn(rows.map((row) => ({ ...row, width: 28 })));
  const bare = groundOf(marks.at(-1));
  const marked = rows.filter((_, index) => contrast(groundOf(marks[index]), bare) >= 3);
  const [{ name: readout }] = await boxesOf(tab, ".readout");
  const names = marked.map((row) => row.name.split(" face")[0]).join(", ");
  report(
    readout === "Through 4 of 7 layers" && names === "Petal 6, Petal 5, Petal 4, Petal 3",
    `${scheme}: "${readout}" marks [${names}]`,
  );
}

// Turns a state on and off for each match. A tenth of the element's area has to change plainly,
// counting what's just around it. The state is a class, or else an attribute that's true or false.
async function expectToStandOut(tab, name, selector, state) {
  const boxes = await boxesOf(tab, selector), looks = [];
  const around = boxes.map(({ x, y, width, height }) => (
    { x: x - 5, y: y - 5, width: width + 10, height: height + 10 }
  ));
  for (const isOn of [true, false]) {
    await tab.run(setState, selector, state, isOn);
    looks.push(await tab.pixelsIn(around));
    if (isOn) await expectReadable(tab, `${name}, with ${selector} ${state}`, allText);
  }

  const faint = boxes.filter(({ width, height }, box) => {
    const changed = looks[0][box].filter((pixel, at) => contrast(pixel, looks[1][box][at]) >= 3);
    return changed.length < (width * height) / 10;
  });
  report(
    boxes.length > 0 && faint.length === 0,
    `${name}: of ${boxes.length}, these don't show ${state}: [${faint.map((it) => it.name)}]`,
  );
}

const allText = ":is(header, .history, .panel) :not(:disabled), .readout";

// This runs in the page.
async function setState(selector, state, isOn) {
  for (const element of document.querySelectorAll(selector)) {
    if (state.startsWith("aria-")) element.setAttribute(state, isOn);
    else element.classList.toggle(state, isOn);
  }

  const changes = document.getAnimations().filter((it) => it instanceof CSSTransition);
  await Promise.allSettled(changes.map((change) => change.finished));
}

// All that the usual look tells by color alone, in each step.
const statesIn = {
  Fold: [[".choices button", "aria-pressed"]],
  Ink: [
    [".wells button", "aria-pressed"],
    [".choices button", "aria-pressed"],
    [".probe li", "soaked"],
    [".squeeze button", "held"],
  ],
  Float: [[".folds li", "moving"], ["[role=tab]", "aria-selected"]],
};

async function everyWordAndStateShows(scheme) {
  const tab = await openLilyBud(scheme);
  await tab.click("Ink");
  await tab.rest();
  for (const type of ["Pressed", "Released"]) await tab.mouse(type, (await tab.view())(0, 0));
  for (const [step, states] of Object.entries(statesIn)) {
    await tab.click(step);
    await tab.rest();
    await expectReadable(tab, `${scheme}, ${step}`, allText);
    for (const state of states) await expectToStandOut(tab, `${scheme}, ${step}`, ...state);
  }

  await tab.close();
}

// This runs in the page. The clock stops 150 ms into the press, and the brush stays down.
async function holdTheMiddle() {
  const surface = document.querySelector("#surface"), { e, f } = surface.getScreenCTM();
  surface.dispatchEvent(
    new PointerEvent("pointerdown", { bubbles: true, pointerId: 1, clientX: e, clientY: f }),
  );
  await startFrames(60)(150);
  await Promise.allSettled(document.getAnimations().map((animation) => animation.finished));
}

async function openLilyBud(scheme) {
  const tab = await open({ kind: "lily" });
  await tab.ask("Emulation.setEmulatedMedia", {
    features: [
      { name: "forced-colors", value: "active" },
      { name: "prefers-color-scheme", value: scheme },
    ],
  });

  await tab.click("Fold every petal");
  await tab.rest();
  return tab;
}

for (const scheme of ["light", "dark"]) {
  const tab = await openLilyBud(scheme);
  await expectReadable(tab, `${scheme}, the flowers`, ".choices button");

  await tab.click("Ink");
  await tab.rest();
  await screenFor(tab);
  await tab.run(holdTheMiddle);
  await expectReadable(tab, `${scheme}, the brushes`, ".choices button");
  await eachInkShowsItsColor(tab, scheme);
  await theSoakedRowsAreMarked(tab, scheme);
  await tab.close();
  await everyWordAndStateShows(scheme);
}

process.exit();
