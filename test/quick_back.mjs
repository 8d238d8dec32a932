#!/usr/bin/env node
// The router holds back the address after some 50 quick changes, though never in a page test. Back
// would then start from an earlier place in the history, so a press may only make one change.
import assert from "node:assert/strict";
import { setTimeout as sleep } from "node:timers/promises";
import { until, withTab } from "./support/chromium.mjs";

await withTab([], async (tab) => {
  async function backToWelcome() {
    await tab.run(() => history.back());
    await sleep(100);
    await until(() => tab.run(() => !!document.querySelector(".welcome")), "Back left the page");
  }

  await tab.open("");
  for (let life = 0; life < 10; life++) {
    await tab.press("Weave her life");
    await tab.press("Let her choose the rest");
    assert.match(await tab.run(() => location.search), /^\?life=[abc]{12}$/, "the address is late");
    const woven = await tab.rows();
    await backToWelcome();
    await tab.press("Go on with her life");
    assert.equal(await tab.rows(), woven);
    await backToWelcome();
  }
});
