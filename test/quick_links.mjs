#!/usr/bin/env node
// A link has to open the carpet as it stood at the press, however quick the presses were. After a
// burst of them the address bar falls behind, which it never does in a page test.
import assert from "node:assert/strict";
import { setTimeout as sleep } from "node:timers/promises";
import { withTab } from "./support/chromium.mjs";

const rowsOn = (tab) => tab.run(() => document.querySelector(".rows").textContent);

async function open(tab, query) {
  const permissions = ["clipboardReadWrite", "clipboardSanitizedWrite"];
  await tab.sendToBrowser("Browser.grantPermissions", { permissions });
  await tab.send("Emulation.setFocusEmulationEnabled", { enabled: true });
  await tab.setMedia({ "prefers-reduced-motion": "reduce" });
  await tab.visit(query);
}

// Presses "Link", and returns what was copied and what was on the loom.
async function copyLink(tab) {
  const rows = await rowsOn(tab);
  await tab.press("Link");
  await sleep(100);
  return { rows, link: await tab.run(() => navigator.clipboard.readText()) };
}

async function expectLinksOpen(tab, copies) {
  for (const { rows, link } of copies) {
    assert(link.startsWith(`${tab.site}?life=`), `${link} isn't a carpet on this site`);
    await tab.visit(link.slice(tab.site.length));
    assert.equal(await rowsOn(tab), rows, `${link} opens another carpet`);
  }
}

await withTab([], async (tab) => {
  await open(tab, "?life=");
  const copies = [];
  for (let life = 0; life < 10; life++) {
    await tab.press("Let her choose the rest");
    await sleep(100);
    copies.push(await copyLink(tab));
    await tab.press("New life");
    await sleep(100);
  }

  for (const { link } of copies) assert.match(link, /\?life=[abc]{12}$/);
  await expectLinksOpen(tab, copies);
});
