#!/usr/bin/env node
// Checks that an over mark's outline stands out on every color, and isn't like a line to cut.
import assert from "node:assert/strict";
import { withTab } from "./support/chromium.mjs";

// Runs in the page. Returns how each over mark is stroked, and the color that it's on.
function readOutlines() {
  return [...document.querySelectorAll(".goes-over")].map(outline => {
    const { stroke, strokeWidth, strokeLinecap, strokeDasharray } = getComputedStyle(outline);
    const ground = getComputedStyle(outline.closest(".piece").querySelector(".body")).fill;
    const [dash, gap] = strokeDasharray.split(",").map(parseFloat);
    return { stroke, ground, width: parseFloat(strokeWidth), cap: strokeLinecap, dash, gap };
  });
}

// As WCAG measures it, which asks 3 to 1 of a drawing's lines.
function contrast(stroke, ground) {
  const [ink, paper] = [stroke, ground].map(color => color.match(/[\d.]+/g).map(Number));
  const opacity = ink[3] ?? 1;
  const seen = paper.map((part, i) => part + (ink[i] - part) * opacity);
  const linear = part => (part <= 10 ? part / 3294 : ((part / 255 + 0.055) / 1.055) ** 2.4);
  const lights = [seen, paper].map(([red, green, blue]) =>
    0.2126 * linear(red) + 0.7152 * linear(green) + 0.0722 * linear(blue) + 0.05);
  return Math.max(...lights) / Math.min(...lights);
}

await withTab(async tab => {
  const schemes = ["festival", "rattan", "winter", "lagoon", "blossom"];
  const grounds = new Set();
  const looks = [...schemes, "festival&ink=outline"];
  for (const look of [...looks, ...looks.map(straight => `${straight}&strips=curved`)]) {
    await tab.visit(`cube-carve.120.10000.${look}`);
    await tab.click("Print");
    for (const { stroke, ground, width, cap, dash, gap } of await tab.run(readOutlines)) {
      grounds.add(ground);
      assert.ok(contrast(stroke, ground) >= 3, `${stroke} is faint on ${ground}`);
      assert.ok(width >= 0.25, `dots of ${width} mm are too fine to see`);
      assert.ok(cap === "round" && dash === 0 && gap >= 2 * width, "it should be separate dots");
    }
  }

  assert.equal(grounds.size, 6 * schemes.length + 1);
});
