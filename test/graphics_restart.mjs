#!/usr/bin/env node
// Crashes Chromium's graphics process, as a driver's reset would, which wipes every canvas.
import assert from "node:assert/strict";
import { setTimeout as sleep } from "node:timers/promises";
import { mended, until, withTab } from "./support/chromium.mjs";

// These put the canvases on a GPU, which is drawn in software.
const onGpu = [
  "--enable-gpu",
  "--use-angle=swiftshader",
  "--enable-unsafe-swiftshader",
  "--ignore-gpu-blocklist",
  "--enable-gpu-rasterization",
];

// Returns once the browser has given the loom's canvases back.
async function restartGraphics(tab) {
  await tab.run(() => {
    window.isRestored = false;
    document.querySelector("#frame").oncontextrestored = () => (window.isRestored = true);
  });
  await tab.sendToBrowser("Browser.crashGpuProcess");
  await until(() => tab.run(() => window.isRestored), "the graphics didn't restart");
}

async function stillPicture(tab) {
  let last;
  await until(async () => {
    const before = last;
    await sleep(400);
    last = await tab.picture();
    return last == before;
  }, "the page never came to rest");
  return last;
}

function comesBack(tab, picture, what) {
  return until(async () => (await tab.picture()) == picture, `${what} didn't come back as it was`);
}

async function open(tab, query, ...presses) {
  await tab.resize(1000, 720);
  await tab.setMedia({ "prefers-reduced-motion": "reduce" });
  await tab.visit(query);
  for (const words of presses) await tab.press(words);
}

await withTab(onGpu, async (tab) => {
  await open(tab, mended, "24");
  const picture = await stillPicture(tab);
  for (const restart of ["first", "second"]) {
    await restartGraphics(tab);
    await comesBack(tab, picture, `after the ${restart} restart, the open row`);
    const words = await tab.run(() => document.querySelector("#panel").textContent);
    assert.match(words, /4,579 of its 23,166 knots differ.*At 24 · Go after the lost sheep/);
  }
});

await withTab(onGpu, async (tab) => {
  await open(tab, mended);
  const picture = await stillPicture(tab);
  await tab.setMedia({ "prefers-reduced-motion": "no-preference" });
  await tab.visit(mended);
  await sleep(500);
  await restartGraphics(tab);
  await comesBack(tab, picture, "a carpet whose shuttle was moving");
});

// Whatever a screen draws, and however it does, has to be the same afterward. Each is an address,
// and the buttons to press there.
const screens = [
  [""],
  ["?life=aabbcc"],
  ["?life=aaabbbaacbac", "11"],
  [mended],
  [mended, "See the first carpet"],
  [mended, "Trade at the sea myself"],
];

for (const screen of screens) {
  await withTab(onGpu, async (tab) => {
    await open(tab, ...screen);
    await tab.resize(1000, 1500);
    const picture = await stillPicture(tab);
    const hidden = await tab.run(() => {
      const canvases = [...document.querySelectorAll("canvas")];
      return canvases.filter((it) => it.getBoundingClientRect().bottom > innerHeight).length;
    });
    assert.equal(hidden, 0, "the picture has to show every canvas");
    await restartGraphics(tab);
    await comesBack(tab, picture, `"${screen}"`);
  });
}

// A press that comes while the graphics are away paints on canvases that show nothing.
await withTab(onGpu, async (tab) => {
  await open(tab, mended, "24");
  const picture = await stillPicture(tab);
  await open(tab, mended);
  await tab.run(() => {
    document.querySelector("#frame").oncontextlost = () => document.querySelector("#row-4").click();
  });
  await restartGraphics(tab);
  await comesBack(tab, picture, "a row that was opened meanwhile");
});
