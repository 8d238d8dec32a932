#!/usr/bin/env node
// Whatever a screen draws has to be the same after the browser's graphics restart.
import { mended } from "./support/chromium.mjs";
import { comesBack, restartGraphics, stillPicture, withGpuTab } from "./support/graphics.mjs";

// Each is an address, and the buttons to press there.
const screens = [
  [""],
  ["?life=aabbcc"],
  ["?life=aaabbbaacbac", "11"],
  [mended],
  [mended, "See the first carpet"],
  [mended, "Trade at the sea myself"],
];

for (const screen of screens) {
  await withGpuTab(async (tab) => {
    await tab.open(...screen);
    const picture = await stillPicture(tab);
    await restartGraphics(tab);
    await comesBack(tab, picture, `"${screen}"`);
  });
}
