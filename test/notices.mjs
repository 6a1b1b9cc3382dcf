#!/usr/bin/env node
// Prints real PDFs while notices are showing, since a page test isn't split into pages.
import assert from "node:assert/strict";
import { setTimeout as sleep } from "node:timers/promises";
import { withTab } from "./support/chromium.mjs";
import { readPages } from "./support/pdf.mjs";

// These run in the page.
function fillStorage() {
  localStorage.clear();
  for (let size = 1 << 22; size >= 1; size >>= 1) {
    try { localStorage.setItem(size, "x".repeat(size)); } catch {}
  }
}

function blockStorage() {
  Storage.prototype.setItem = () => { throw new DOMException("Access is denied.", "SecurityError"); };
}

// This stands for any notice that the page or Stet may come to have.
function addNotice(parent) {
  document.querySelector(parent).append(Object.assign(document.createElement("p"), { textContent: "Hello" }));
}

const shows = words => document.body.innerText.includes(words);
const unsaved = "Your changes couldn't be saved on this device";

// Each has its words, and a way to make them show.
const notices = [
  [unsaved, async tab => { await tab.run(blockStorage); await tab.click("A5"); }],
  ["link", tab => tab.click("Copy link")],
  ["Undo", tab => tab.hover("[data-tip='Undo']")],
  ["Hello", tab => tab.run(addNotice, "body")],
  ["Hello", tab => tab.run(addNotice, ".app")],
];

async function printWithEachNotice(tab, shape) {
  for (const [words, raise] of notices) {
    await tab.visit(`cube-trim.120.10000&paper=a5&strips=${shape}`);
    await tab.click("Print");
    const drawings = async () => readPages(await tab.print()).map(page => page.drawing).join("\f");
    const count = () => tab.run(words => document.body.innerText.split(words).length, words);
    const [plain, before] = [await drawings(), await count()];
    await raise(tab);
    for (let waited = 0; await count() === before; waited++) {
      assert.ok(waited < 100, `"${words}" should show`);
      await sleep(50);
    }

    assert.ok(await drawings() === plain, `"${words}" changed the ${shape} print`);
  }
}

await withTab(async tab => {
  for (const shape of ["straight", "curved"]) await printWithEachNotice(tab, shape);

  for (const spoil of [blockStorage, fillStorage]) {
    for (const [paper, count] of [["A5", 2], ["A4", 1], ["Letter", 1], ["A3", 1]]) {
      await tab.visit("cube-trim.120.10000");
      await tab.run(spoil);
      for (const label of ["Print", paper]) await tab.click(label);
      for (const job of ["Print", "Design"]) {
        await tab.click(job);
        assert.ok(await tab.run(shows, unsaved), `${spoil.name}: the notice should be showing`);
        assert.equal(readPages(await tab.print()).length, count, `pages on ${paper} from ${job}`);
      }
    }
  }
});
