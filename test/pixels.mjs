#!/usr/bin/env node
// Reads the colors that Chromium really paints, on the stage and in the saved picture. Page tests
// read only the markup, so they miss a style or an attribute that hides what it says.
import { start } from "./support/chromium.mjs";
import { report } from "./support/report.mjs";

const open = await start(process.env.SITE, 5);
const flatLily = { kind: "lily" };

const cream = [255, 250, 240];
const pink = [242, 179, 184];

// A fiber, a petal's blush or the shade on a turning flap moves a color by less than this. Any two
// colors that are told apart here differ by over twice as much.
const tolerance = 28;

const isNear = (one, other, most = tolerance) =>
  one.every((level, index) => Math.abs(level - other[index]) <= most);

// Each look has a `place`, the color that was `seen` there and the one that's `wanted`.
function expectColors(name, looks) {
  const wrong = looks
    .filter(({ seen, wanted }) => !isNear(seen, wanted))
    .map(({ place, seen, wanted }) => `\n  (${place}) is ${seen}, and should be near ${wanted}`);
  report(wrong.length === 0, `${name}: ${wrong.length} of ${looks.length} wrong${wrong.join("")}`);
}

// `colorOf` gives the color that's wanted at a place.
async function expectPainted(tab, name, places, colorOf, drawing) {
  const colors = await tab.colorsAt(places, drawing);
  expectColors(name, places.map((place, index) => (
    { place, seen: colors[index], wanted: colorOf(...place) }
  )));
}

// Indigo's bleed and then its paint on cream paper, with this many layers above.
function indigoAt(depth) {
  const opacity = 4.5 / (5 + depth);
  const over = (under, ink, share) => under.map((level, i) => level + (ink[i] - level) * share);
  return over(over(cream, [63, 134, 232], 0.4 * opacity), [26, 44, 134], opacity);
}

async function savePicture(tab, name) {
  await tab.click("Float");
  await tab.click("Save a picture");
  await tab.showDownload(name);
}

async function theStageShowsThePeacockAsItsPictureDoes() {
  const tab = await open(flatLily);
  await tab.click("Peacock");
  await tab.run(async () => {
    while (document.querySelector(".folds li:not(.open)")) await new Promise(requestAnimationFrame);
  });
  await tab.rest();

  // The heart lay under all eight petals.
  await expectPainted(tab, "the Peacock's middle", [[0, 0]], () => indigoAt(8));
  await expectPainted(tab, "its bare paper", [[110, -270]], () => cream);

  await expectAsInPicture(tab, "#surface", { blur: 5, step: 20 });
}

async function thePatternShowsThePeacockAsItsPictureDoes() {
  const tab = await open(flatLily);
  await tab.click("Peacock");
  await tab.click("Ink");
  await tab.rest();

  // The brush is over the middle, so this is marked, and the mark mustn't hide it.
  await expectPainted(tab, "the pattern's middle", [[0, 0]], () => indigoAt(8), ".pattern svg");

  await tab.mouse("Moved", (await tab.view())(-400, 400));
  await expectAsInPicture(tab, ".pattern svg", { blur: 8, step: 10 });
}

// Compares a drawing of the Peacock with its picture, along each petal's midrib. A place that's
// within `blur` of the edge of some ink could go either way.
async function expectAsInPicture(tab, svg, { blur, step }) {
  const places = [], around = [[0, 0], [-blur, -blur], [-blur, blur], [blur, -blur], [blur, blur]];
  for (let angle = 0; angle < 6; angle += Math.PI / 4) {
    for (let far = 10; far < 950; far += step) {
      places.push([far * Math.cos(angle), far * Math.sin(angle)]);
    }
  }

  const drawn = await tab.colorsAt(places, svg);
  await savePicture(tab, "lotus.svg");
  const inPicture =
    await tab.colorsAt(places.flatMap(([x, y]) => around.map(([dx, dy]) => [x + dx, y + dy])));
  const looks = [];
  for (const [index, seen] of drawn.entries()) {
    const [wanted, ...beside] = inPicture.splice(0, around.length);
    if (!beside.every((color) => isNear(color, wanted, 6))) continue;
    looks.push({ place: places[index], seen, wanted });
  }

  expectColors(`${svg} against its picture`, looks);
  const inked = looks.filter(({ wanted }) => !isNear(wanted, cream, 2 * tolerance)).length;
  report(inked >= 100, `${inked} of those places have ink`);
  await tab.close();
}

async function aLineIsInkedWhereItCrossesItself() {
  const tab = await open(flatLily);
  await tab.click("Ink");
  await tab.rest();

  // It's a figure of eight that starts at its right end, so the middle is places 15 and 45.
  const line = Array.from({ length: 61 }, (_, step) => {
    const angle = (step * Math.PI) / 30;
    return [300 * Math.cos(angle), 200 * Math.sin(2 * angle)];
  });
  const pixel = await tab.view();
  await tab.mouse("Pressed", pixel(...line[0]));
  for (const place of line) await tab.mouse("Moved", pixel(...place));

  const expectAllInked = (where) =>
    expectPainted(tab, `the line ${where}`, line, () => indigoAt(0));
  await expectAllInked("while it's being drawn");
  await tab.mouse("Released", pixel(...line[60]));
  await expectAllInked("on the stage");
  await savePicture(tab, "lily.svg");
  await expectAllInked("in the picture");
  await tab.close();
}

async function aCleanHeartIsBareUnderALine() {
  const tab = await open({ ...flatLily, keeps_heart_clean: true });
  await tab.click("Ink");
  await tab.click("Broad");
  await tab.rest();
  const pixel = await tab.view();
  await tab.mouse("Pressed", pixel(0, 0));
  await tab.mouse("Moved", pixel(0, -800));
  await tab.run(async () => {
    while (!document.querySelector(".pattern .ink path")) await new Promise(requestAnimationFrame);
  });

  // Petal 1's base is at -365.
  async function expectInkOnThePetalAlone(where, svg) {
    const places = [0, -300, -350, -380, -500].map((y) => [0, y]);
    const colorOf = (_, y) => (y > -365 ? cream : indigoAt(0));
    await expectPainted(tab, `a clean Heart ${where}`, places, colorOf, svg);
  }

  await expectInkOnThePetalAlone("under the brush");
  await expectInkOnThePetalAlone("in the pattern", ".pattern svg");
  await tab.mouse("Released", pixel(0, -800));
  await expectInkOnThePetalAlone("on the stage");
  await savePicture(tab, "lily.svg");
  await expectInkOnThePetalAlone("in the picture");
  await tab.close();
}

// This runs in the page. From now on, its frames get only the time that `swingTo` gives them.
function stopTheClock() {
  const nextFrame = requestAnimationFrame;
  window.frameTime = performance.now();
  window.requestAnimationFrame = (draw) => nextFrame(() => draw(frameTime));
}

// This runs in the page, until the flap is this many degrees from lying open.
async function swingTo(degrees) {
  const turn = () => document.querySelector(".flap")?.style.transform.match(/(\S+)deg/)[1];
  while (!(Math.abs(turn() - degrees) < 3)) {
    window.frameTime += 10;
    await new Promise(requestAnimationFrame);
  }
}

async function aTurningPetalShowsTheSideThatFacesUp() {
  const tab = await open(flatLily);
  const tip = (await tab.view())(0, -800);
  await tab.mouse("Pressed", tip);
  await tab.mouse("Released", tip);
  await tab.rest();
  await tab.run(stopTheClock);

  for (const [button, angles] of [["Float", [160, 130, 40, 20]], ["Fold it again", [40, 130]]]) {
    await tab.click(button);
    for (const degrees of angles) {
      await tab.run(swingTo, degrees);

      // This is 100 along the petal from its crease, which is at -365.
      const place = [0, -365 - 100 * Math.cos((degrees * Math.PI) / 180)];
      const side = degrees < 90 ? cream : pink;
      await expectPainted(tab, `a petal at ${degrees} degrees`, [place], () => side);
    }
  }

  await tab.close();
}

await theStageShowsThePeacockAsItsPictureDoes();
await thePatternShowsThePeacockAsItsPictureDoes();
await aLineIsInkedWhereItCrossesItself();
await aCleanHeartIsBareUnderALine();
await aTurningPetalShowsTheSideThatFacesUp();
process.exit();
