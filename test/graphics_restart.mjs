#!/usr/bin/env node
// The mended carpet comes back after the browser's graphics restart, whenever that comes.
import assert from "node:assert/strict";
import { setTimeout as sleep } from "node:timers/promises";
import { mended } from "./support/chromium.mjs";
import { comesBack, restartGraphics, stillPicture, withGpuTab } from "./support/graphics.mjs";

await withGpuTab(async (tab) => {
  await tab.open(mended, "24");
  const picture = await stillPicture(tab);
  assert.match(picture.words, /4,579 of its 23,166 knots.*At 24 · Go after the lost sheep/is);
  for (const restart of ["first", "second"]) {
    await restartGraphics(tab);
    await comesBack(tab, picture, `after the ${restart} restart, the open row`);
  }
});

await withGpuTab(async (tab) => {
  await tab.visit(mended);
  const picture = await stillPicture(tab);
  await tab.visit(mended);
  await sleep(500);
  await restartGraphics(tab);
  await comesBack(tab, picture, "a carpet whose shuttle was moving");
});

// A press that comes while the graphics are away paints on canvases that show nothing.
await withGpuTab(async (tab) => {
  await tab.open(mended, "24");
  const picture = await stillPicture(tab);
  await tab.open(mended);
  await tab.run(() => {
    document.querySelector("#frame").oncontextlost = () => document.querySelector("#row-4").click();
  });
  await restartGraphics(tab);
  await comesBack(tab, picture, "a row that was opened meanwhile");
});
