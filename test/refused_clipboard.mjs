#!/usr/bin/env node
// A browser may refuse the clipboard, which a page test's never does. "Link" then has to say so.
import assert from "node:assert/strict";
import { mended, until, withTab } from "./support/chromium.mjs";

await withTab([], async (tab) => {
  const permission = { name: "clipboard-write" };
  await tab.sendToBrowser("Browser.setPermission", { permission, setting: "denied" });

  // A page without the keyboard's focus would be refused for that instead.
  await tab.send("Emulation.setFocusEmulationEnabled", { enabled: true });
  await tab.visit(mended);
  await tab.press("Link");

  const refusal = "This browser wouldn’t copy it. The link is in the address bar.";
  const words = () => tab.run(() => document.body.innerText);
  await until(async () => (await words()).includes(refusal), "the page didn't say so");
  assert.doesNotMatch(await words(), /is copied/);
  assert.equal(await tab.run(() => location.search), mended);
});
