// Opens flowers for the scripts, and reads back the one that's saved. `open` opens a tab.

export const savedFlower = (tab) => tab.run(() => JSON.parse(localStorage.flower));

// Undoes the last stroke, and returns its dabs. A tip is 1000 away.
export async function takeDabs(tab) {
  const { dabs } = (await savedFlower(tab)).strokes.at(-1);
  await tab.click("Undo");
  return dabs.map(({ at, dwell }) => ({ x: at.x / 1000, y: at.y / 1000, dwell }));
}

// Opens a Star with every petal folded, on the Ink step.
export async function openStarBud(open) {
  const tab = await open({ kind: "star" });
  await tab.click("Fold every petal");
  await tab.click("Ink");
  await tab.rest();
  return tab;
}

// The same with these strokes on it, all wet.
export async function openWetStarBud(open, strokes) {
  const blank = await openStarBud(open), bud = await savedFlower(blank);
  await blank.close();

  const tab = await open({ ...bud, strokes, wet_count: strokes.length });
  await tab.rest();
  return tab;
}

// Rings of a hundred dabs, of which eighty are all that a flower holds. The dabs have soaked for
// different times, from `dwell` up.
export function rings(count, { dwell = 0, brush = "medium" } = {}) {
  return Array.from({ length: count }, (_, ring) => ({
    color: ["indigo", "crimson", "jade"][ring % 3],
    brush,
    dabs: Array.from({ length: 100 }, (_, dab) => {
      const [x, y] = [Math.cos, Math.sin].map((along) => (
        Math.round(2000 * (80 - ring) * along(ring) + 127_000 * along((dab * Math.PI) / 50))
      ));
      return { at: { x, y }, dwell: dwell + dab };
    }),
  }));
}
