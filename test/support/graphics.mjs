// Crashes Chromium's graphics process, as a driver's reset would, which wipes every canvas.
import { setTimeout as sleep } from "node:timers/promises";
import { isDeepStrictEqual } from "node:util";
import { until, withTab } from "./chromium.mjs";

// These put the canvases on a GPU, which is drawn in software.
const onGpu = [
  "--enable-gpu",
  "--use-angle=swiftshader",
  "--enable-unsafe-swiftshader",
  "--ignore-gpu-blocklist",
  "--enable-gpu-rasterization",
];

export function withGpuTab(use) {
  return withTab(onGpu, async (tab) => {
    await tab.resize(1280, 720);
    await use(tab);
  });
}

// Returns once the browser has given the loom's canvases back.
export async function restartGraphics(tab) {
  await tab.run(() => {
    window.isRestored = false;
    document.querySelector("#frame").oncontextrestored = () => (window.isRestored = true);
  });
  await tab.sendToBrowser("Browser.crashGpuProcess");
  await until(() => tab.run(() => window.isRestored), "the graphics didn't restart");
}

// Every canvas on the page, as a PNG in base 64, and the page's words.
function drawn(tab) {
  return tab.run(() => ({
    canvases: [...document.querySelectorAll("canvas")].map((it) => it.toDataURL().split(",")[1]),
    words: document.body.innerText,
  }));
}

export async function stillPicture(tab) {
  let last;
  await until(async () => {
    const before = last;
    await sleep(1000);
    last = await drawn(tab);
    return isDeepStrictEqual(last, before);
  }, "the page never came to rest");
  return last;
}

// From one load to the next, Chromium smooths the edges of the marks on the warp in one of two
// ways, up to 21 levels apart. That's on the first canvas, and the others have to be identical.
async function isAsItWas(tab, before) {
  const now = await drawn(tab);
  if (now.words != before.words) return false;
  if (!isDeepStrictEqual(now.canvases.slice(1), before.canvases.slice(1))) return false;
  const frame = await tab.pixels(now.canvases[0]);
  const oldFrame = await tab.pixels(before.canvases[0]);
  return oldFrame.every((level, at) => Math.abs(level - frame[at]) <= 24);
}

export function comesBack(tab, picture, what) {
  return until(() => isAsItWas(tab, picture), `${what} didn't come back as it was`);
}
