#!/usr/bin/env node
// A desktop's scrollbars take up room, and those of a page test don't. So this checks that nothing
// is pushed sideways with them, on each screen and in windows of each layout.
import assert from "node:assert/strict";
import { mended, withTab } from "./support/chromium.mjs";

const widths = [320, 390, 412, 500, 560, 561, 576, 577, 620, 800, 896, 897, 1280];
const heights = [256, 320, 400, 480, 481, 800];

// Each is an address, and the buttons to press there.
const screens = [
  [mended],
  [mended, "24"],
  [mended, "Other lives"],
  [mended, "Song"],
  ["?life=aaaaaaaaaaaa"],
  ["?life=aaaaaaaaaaaa&then=caaaaaaaaaaa"],
  ["?life=aaabbb"],
  [""],
];

// Runs in the page.
function faults() {
  const boxes = document.querySelectorAll("html, .stage, .panel, .tools, dialog, .data-table");
  const rows = document.querySelectorAll(".rows button");
  return [
    ...[...boxes]
      .filter((box) => box.scrollWidth > box.clientWidth)
      .map((box) => `${box.className || box.localName} scrolls sideways`),
    ...[...rows]
      .filter((row) => row.getBoundingClientRect().height < 20)
      .map((row) => `${row.id} is under 20 pixels high`),
  ];
}

async function tryEachSize(tab, screen) {
  for (const height of heights) {
    for (const width of widths) {
      await tab.resize(width, height);
      const found = await tab.run(faults);
      assert(found.length == 0, `${screen} at ${width} by ${height}: ${found}`);
    }
  }
}

await withTab([], async (tab) => {
  // Forced colors give each button a border.
  for (const forced of ["none", "active"]) {
    await tab.setMedia({ "forced-colors": forced });
    for (const [query, ...presses] of screens) {
      await tab.open(query, ...presses);
      await tryEachSize(tab, `"${query}" ${presses} (forced colors: ${forced})`);
    }
  }
});
