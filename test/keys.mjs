#!/usr/bin/env node
// Holds a key down on Print, on the real clock, with the balls whose sheets are slowest to draw.
import assert from "node:assert/strict";
import { isDeepStrictEqual } from "node:util";
import { withTab } from "./support/chromium.mjs";
import { readPages } from "./support/pdf.mjs";

const rightArrow = { key: "ArrowRight", windowsVirtualKeyCode: 39 };

// Runs in the page. Returns the sliders' sizes, and all that's on the sheets.
function readPrint() {
  const sizes = [...document.querySelectorAll("output")].map(output => output.textContent);
  return sizes.join() + document.querySelector(".sheets").innerHTML;
}

async function openPrint(tab, code) {
  await tab.visit(code);
  await tab.click("Print");
}

// Runs in the page. A browser takes what it prints inside the call to `print`, and so does this.
async function printDuringSlide(sizes) {
  const printed = new Promise(resolve => {
    window.print = () => {
      dispatchEvent(new Event("beforeprint"));
      resolve(document.querySelector(".heading text").textContent);
      dispatchEvent(new Event("afterprint"));
    };
  });

  const slider = document.querySelector("#diameter");
  for (const size of sizes) {
    slider.value = size;
    slider.dispatchEvent(new Event("input", { bubbles: true }));
    await new Promise(requestAnimationFrame);
  }

  document.querySelector(".panel .primary").click();
  return printed;
}

await withTab(async tab => {
  await openPrint(tab, "cube.150.10000");
  assert.match(await tab.run(printDuringSlide, [160, 170, 180]), /180 mm ball/);

  for (const [recipe, shape, repeats] of [
    ["prism-trim-trim-trim", "curved", 150],
    ["prism-quarter-carve-split", "straight", 90],
  ]) {
    const code = diameter => `${recipe}.${diameter}.10000&paper=a4&strips=${shape}`;
    await openPrint(tab, code(150 + repeats));
    const fresh = await tab.run(readPrint);
    const freshPages = readPages(await tab.print());

    await openPrint(tab, code(150));
    const released = await tab.hold("#diameter", rightArrow, repeats);
    let isFinal, seconds;
    do {
      await tab.settle();
      isFinal = await tab.run(readPrint) === fresh;
      seconds = (performance.now() - released) / 1000;
    } while (!isFinal && seconds <= 3);
    assert.ok(seconds <= 3, `${recipe}: the page was still behind after ${seconds.toFixed(1)} s`);

    await openPrint(tab, code(150));
    await tab.hold("#diameter", rightArrow, repeats);
    const pages = readPages(await tab.print());
    assert.ok(isDeepStrictEqual(pages, freshPages), `${recipe}: it printed other sheets`);
  }
});
