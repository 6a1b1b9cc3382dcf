#!/usr/bin/env node
// Prints real PDFs while notices are showing, since a page test isn't split into pages.
import assert from "node:assert/strict";
import { withTab } from "./support/chromium.mjs";
import { readPages } from "./support/pdf.mjs";

// These run in the page.
function fillStorage() {
  localStorage.clear();
  for (let size = 1 << 22; size >= 1; size >>= 1) {
    try { localStorage.setItem(size, "x".repeat(size)); } catch {}
  }
}

function blockStorage() {
  Storage.prototype.setItem = () => { throw new DOMException("Access is denied.", "SecurityError"); };
}

const shows = words => document.body.innerText.includes(words);
const unsaved = "Your changes couldn't be saved on this device";

await withTab(async tab => {
  for (const spoil of [blockStorage, fillStorage]) {
    for (const [paper, count] of [["A5", 2], ["A4", 1], ["Letter", 1], ["A3", 1]]) {
      await tab.visit("cube-trim.120.10000");
      await tab.run(spoil);
      for (const label of ["Print", paper]) await tab.click(label);
      for (const job of ["Print", "Design"]) {
        await tab.click(job);
        assert.ok(await tab.run(shows, unsaved), `${spoil.name}: the notice should be showing`);
        assert.equal(readPages(await tab.print()).length, count, `pages on ${paper} from ${job}`);
      }
    }
  }
});
