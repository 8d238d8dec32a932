#!/usr/bin/env node
// In a high-contrast theme, each fate has to be told from the others, and to match its key. This
// judges the marks by their pixels.
import assert from "node:assert/strict";
import { mended, withTab } from "./support/chromium.mjs";

// WCAG's contrast between two colors, from 1 to 21.
function contrast(...colors) {
  const linear = (level) => (level <= 10 ? level / 3294 : ((level / 255 + 0.055) / 1.055) ** 2.4);
  const light = ([r, g, b]) => 0.2126 * linear(r) + 0.7152 * linear(g) + 0.0722 * linear(b);
  const lights = colors.map(light);
  return (Math.max(...lights) + 0.05) / (Math.min(...lights) + 0.05);
}

// The colors in a box on the screen, each with how many pixels it is from the box's edge.
async function colorsIn(tab, [left, top, , , right, bottom]) {
  const [x, y] = [Math.round(left), Math.round(top)];
  const [width, height] = [Math.round(right) - x, Math.round(bottom) - y];
  const pixels = await tab.pixels(await tab.picture({ x, y, width, height, scale: 1 }));
  return Array.from({ length: width * height }, (_, at) => {
    const [across, down] = [at % width, Math.floor(at / width)];
    const depth = Math.min(across, down, width - 1 - across, height - 1 - down);
    return { color: pixels.subarray(at * 4, at * 4 + 3), depth };
  });
}

// The corners of an element's ::before or ::after, or else its own, once it's in sight.
async function markOf(tab, selector) {
  const { root } = await tab.send("DOM.getDocument");
  const { nodeId } = await tab.send("DOM.querySelector", { nodeId: root.nodeId, selector });
  const { node } = await tab.send("DOM.describeNode", { nodeId });
  const { backendNodeId } = node.pseudoElements?.find((it) => it.pseudoType != "marker") ?? node;
  await tab.run((it) => document.querySelector(it).scrollIntoView({ block: "center" }), selector);
  return (await tab.send("DOM.getBoxModel", { backendNodeId })).model.border;
}

// How much of a mark's edge and of its middle stands out from the theme's ground. That doesn't
// depend on the mark's size, or on its hue.
async function lookOf(tab, selector) {
  const colors = await colorsIn(tab, await markOf(tab, selector));
  assert(colors.some((it) => it.depth >= 2), `${selector} is too small to have a pattern`);
  const isInked = (it) => contrast(it.color, tab.ground) >= 3;
  const inked = (some) => some.filter(isInked).length / some.length;
  return [inked(colors.filter((it) => it.depth == 0)), inked(colors.filter((it) => it.depth >= 2))];
}

const areAlike = (one, other) => one.every((share, at) => Math.abs(share - other[at]) < 0.25);

// Each mark is a fate and a selector. None is blank, and two are alike just if their fates are.
async function expectFatesShown(tab, marks) {
  const seen = [{ selector: "the bare ground", fate: "blank", look: [0, 0] }];
  for (const [fate, selector] of marks) {
    const look = await lookOf(tab, selector);
    for (const other of seen) {
      const complaint = `${[selector, fate, look]} against ${Object.values(other)}`;
      assert(areAlike(look, other.look) == (fate == other.fate), complaint);
    }

    seen.push({ selector, fate, look });
  }
}

// Words are in the color that stands out most from the commonest one, which is their ground.
async function expectLegible(tab, selector) {
  const box = await tab.run((selector) => {
    const words = new Range();
    words.selectNodeContents(document.querySelector(selector));
    const { left, top, right, bottom } = words.getBoundingClientRect();
    return [left, top, right, top, right, bottom];
  }, selector);
  const colors = (await colorsIn(tab, box)).map((it) => it.color);
  const groups = Object.values(Object.groupBy(colors, String));
  const [commonest] = groups.sort((a, b) => b.length - a.length);
  const most = Math.max(...colors.map((color) => contrast(color, commonest[0])));
  assert(most >= 7, `${selector} has a contrast of only ${most.toFixed(1)}`);
}

// Runs in the page, and numbers whatever has a fate and doesn't say it in words. Of the sampler, it
// takes the first four lines.
function findMarks() {
  const fates = ["unpicked", "held", "substituted", "hole", "mended"];
  const screen = document.querySelector("dialog[open]") ?? document;
  return [...screen.querySelectorAll(fates.map((fate) => `.${fate}`).join())]
    .filter((it) => !it.matches(".detail, tr:nth-child(n + 5) *"))
    .filter((it) => !it.matches(".note") || it.offsetWidth <= 16)
    .map((it, at) => {
      it.dataset.mark = at;
      return [fates.find((fate) => it.classList.contains(fate)), `[data-mark="${at}"]`];
    });
}

const keys = (legend, fates) => fates.map((fate) => [fate, `${legend} .${fate}`]);

await withTab([], async (tab) => {
  for (const [theme, ground] of [["dark", [0, 0, 0]], ["light", [255, 255, 255]]]) {
    tab.ground = ground;
    await tab.setMedia({ "forced-colors": "active", "prefers-color-scheme": theme });
    await tab.resize(390, 800);
    await tab.open(mended);

    // The rows at 11, 15, 19 and 35.
    const rows = [["held", 1], ["mended", 2], ["substituted", 3], ["hole", 6]];
    await expectFatesShown(tab, [
      ...keys(".tally .legend", ["held", "substituted", "hole", "mended"]),
      ...rows.map(([fate, row]) => [fate, `.strip > :nth-child(${row})`]),
      ...rows.map(([fate, row]) => [fate, `#row-${row} .note`]),
    ]);

    // "Listen at the school" is the second line.
    await tab.press("Other lives");
    await expectFatesShown(tab, [
      ...keys(".sampler .legend", ["held", "substituted", "hole"]),
      ...[11, 15, 19, 24, 29, 35, 41, 48, 56, 66, 80].map((age, at) => [
        [15, 19, 35].includes(age) ? "substituted" : "held",
        `.sampler tbody tr:nth-child(2) td:nth-child(${at + 3}) .fate`,
      ]),
    ]);
    await expectLegible(tab, ".sampler [aria-current=true]");

    // The same has to hold of every mark, wherever it is and however small the window makes it.
    for (const size of [[320, 256], [568, 320], [1280, 720]]) {
      await tab.resize(...size);
      for (const words of ["24", "Trade at the sea myself", "Other lives"]) {
        await tab.open(mended, words);
        const marks = await tab.run(findMarks);
        assert(marks.length >= 15, `there are only ${marks.length} marks after "${words}"`);
        await expectFatesShown(tab, marks);
      }
    }

    // A pressed control keeps the page's own colors, as the marked line does.
    await tab.open(mended, "24");
    for (const part of [".age", ".title", ".note"]) await expectLegible(tab, `#row-4 ${part}`);

    await tab.press("See the first carpet");
    await tab.press("Sound");
    await expectLegible(tab, ".tally [aria-pressed=true]");
    await expectLegible(tab, ".tools [aria-pressed=true]");
  }
});
