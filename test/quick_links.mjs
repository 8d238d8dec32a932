#!/usr/bin/env node
// A link has to open the carpet as it stood at the press, however quick the presses were. After a
// burst of them the address bar falls behind, which it never does in a page test.
import assert from "node:assert/strict";
import { setTimeout as sleep } from "node:timers/promises";
import { until, withTab } from "./support/chromium.mjs";

function withClipboardTab(use) {
  return withTab([], async (tab) => {
    const permissions = ["clipboardReadWrite", "clipboardSanitizedWrite"];
    await tab.sendToBrowser("Browser.grantPermissions", { permissions });
    await tab.send("Emulation.setFocusEmulationEnabled", { enabled: true });
    await tab.resize(600, 400);
    await use(tab);
  });
}

// Presses "Link", and returns what was copied and what was on the loom.
async function copyLink(tab) {
  const rows = await tab.rows();
  await tab.run(() => navigator.clipboard.writeText(""));
  await tab.press("Link");
  const copied = () => tab.run(() => navigator.clipboard.readText());
  await until(copied, "nothing was copied");
  return { rows, link: await copied() };
}

async function expectLinksOpen(tab, copies) {
  for (const [link, same] of Map.groupBy(copies, (copy) => copy.link)) {
    assert(link.startsWith(`${tab.site}?life=`), `${link} isn't a carpet on this site`);
    await tab.visit(link.slice(tab.site.length));
    const opened = await tab.rows();
    for (const { rows } of same) assert.equal(opened, rows, `${link} opens another carpet`);
  }
}

await withClipboardTab(async (tab) => {
  await tab.open("?life=");
  const copies = [];
  for (let life = 0; life < 10; life++) {
    await tab.press("Let her choose the rest");
    await sleep(100);
    copies.push(await copyLink(tab));
    await sleep(100);
    await tab.press("New life");
    await sleep(100);
  }

  for (const { link } of copies) assert.match(link, /\?life=[abc]{12}$/);
  await expectLinksOpen(tab, copies);
});

// Any press may come just before "Link", so this makes 150 at random, and copies after each.
await withClipboardTab(async (tab) => {
  await tab.open("?life=");
  const copies = [];
  for (let step = 0, draw = 1; step < 150; step++) {
    draw = (draw * 48271) % 2147483647;
    await tab.run((draw) => {
      const buttons = document.querySelectorAll(":is(#panel button, .tools > :last-child):enabled");
      buttons[draw % buttons.length].click();
    }, draw);
    await tab.nextFrame();
    const canCopy = await tab.run(() => {
      const isComparing = document.querySelector(".tally [aria-pressed=true]");
      return !isComparing && !!document.querySelector(".rows .title");
    });
    if (canCopy) copies.push(await copyLink(tab));
  }

  assert(copies.length >= 100, `only ${copies.length} links were copied`);
  await expectLinksOpen(tab, copies);
});

// The browser may still be busy with one link when the next is asked for.
await withClipboardTab(async (tab) => {
  await tab.open("?life=a");
  await tab.run(() => {
    const write = navigator.clipboard.writeText.bind(navigator.clipboard);
    navigator.clipboard.writeText = async (text) => {
      await write(text);
      await new Promise((done) => setTimeout(done, text ? 5000 : 0));
    };
  });
  const first = await copyLink(tab);
  await tab.press("Choose the gray foal");
  await expectLinksOpen(tab, [first, await copyLink(tab)]);
});
