#!/usr/bin/env node
// Presses Copy link in a browser that refuses to copy, which a page test's never does.
import assert from "node:assert/strict";
import { withTab } from "./support/chromium.mjs";

// These run in the page.
function refuseToCopy() {
  navigator.clipboard.writeText = () => Promise.reject(new DOMException("Denied.", "NotAllowedError"));
}

// A toast's last line is the button that dismisses it.
function readToasts() {
  return [...document.querySelectorAll(".toast")].map(toast => toast.innerText.replace(/\n×$/, ""));
}

await withTab(async tab => {
  await tab.visit("cube-trim.120.10000");
  await tab.run(refuseToCopy);
  await tab.click("Copy link");
  assert.deepEqual(
    await tab.run(readToasts),
    ["This browser wouldn't copy it. The page's address is the link."],
  );
  assert.equal(
    await tab.run(() => location.search),
    "?ball=cube-trim.120.10000.festival.strip&paper=a4&ink=color",
  );
});
