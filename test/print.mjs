#!/usr/bin/env node
// Prints real PDFs, since a page test isn't split into pages and can't see ink. The page tests
// check what's on the sheets, and this checks that each sheet reaches its paper at full size.
import assert from "node:assert/strict";
import { withTab } from "./support/chromium.mjs";
import { intersection, readPages } from "./support/pdf.mjs";

const papers = { A5: [210, 148], A4: [297, 210], Letter: [11 * 25.4, 8.5 * 25.4], A3: [420, 297] };

// The first has dark and light strips, which are too narrow for words.
const designs = [
  ["dodecahedron-split.300.6000.winter", "In color"],
  ["cube-split-fan.288.40000", "For colored paper"],
];

// Runs in the page, and measures in the sheets' own units, which are meant to print as millimeters.
function measureSheets() {
  return [...document.querySelectorAll(".sheet")].map(sheet => {
    const frame = sheet.getBoundingClientRect();
    const measure = element => {
      const { left, top, right, bottom } = element.getBoundingClientRect();
      return [left - frame.x, top - frame.y, right - frame.x, bottom - frame.y]
        .map(pixels => pixels * sheet.viewBox.baseVal.width / frame.width);
    };

    return {
      lines: [...sheet.querySelectorAll(".cut")].map(measure),
      unders: [...sheet.querySelectorAll(".goes-under")].map(mark => ({
        mark: measure(mark),
        body: measure(mark.closest(".piece").querySelector(".body")),
      })),
    };
  });
}

function assertNear(actual, expected, tolerance, what) {
  assert.equal(actual.length, expected.length, `${what}: too many or too few`);
  for (const [i, value] of actual.entries()) {
    assert.ok(Math.abs(value - expected[i]) <= tolerance, `${what}: ${value} for ${expected[i]}`);
  }
}

function checkPage(page, sheet, size, name) {
  // Chromium rounds a page's size to its own grid.
  assertNear([page.across, page.down], size, 0.5, `${name}, size`);

  const black = page.shapes.filter(shape => shape.isBlack);
  const lines = black.filter(shape => !shape.isFilled).map(shape => shape.box);
  assertNear(lines.flat(), sheet.lines.flat(), 0.05, `${name}, lines to cut`);
  assertNear([lines[0][2] - lines[0][0]], [50], 0.01, `${name}, ruler`);

  // A dashed line is filled too, but has far more points.
  const shaded = black.filter(shape => shape.isFilled && shape.points.length <= 5);
  const unders = sheet.unders.map(({ mark, body }) => intersection(mark, body));
  assertNear(shaded.flatMap(shape => shape.box), unders.flat(), 0.05, `${name}, shading`);
  assert.ok(
    shaded.length > 0 && shaded.every(shape => 0.15 <= shape.opacity && shape.opacity <= 0.6),
    `${name}: the shading should be plain to see, and leave the number readable`,
  );
}

// Returns the outlines of the page's pieces.
function checkSizeAndRuler(page, size, name) {
  assertNear([page.across, page.down], size, 0.5, `${name}, size`);
  const [ruler, ...outlines] = page.shapes.filter(shape => shape.isBlack && !shape.isFilled);
  assertNear([ruler.box[2] - ruler.box[0]], [50], 0.01, `${name}, ruler`);
  return outlines;
}

function checkCurvedPage(page, name) {
  const outlines = checkSizeAndRuler(page, papers.A4, name);
  assert.equal(outlines.length, 2, `${name}: it should have a strip's two pieces`);
  checkCurvedStrip(outlines, name);
}

function checkStraightStrip(outlines, name) {
  const boxes = outlines.map(outline => outline.box);
  assertNear(boxes.map(box => box[3] - box[1]), boxes.map(() => 10), 0.01, `${name}, width`);
  const length = boxes.reduce((sum, box) => sum + box[2] - box[0], 0);
  assertNear([length], [556.7 + outlines.length * 10], 0.1, `${name}, length with the tabs`);
}

// An outline goes out along one edge of its strip, and back along the other.
function checkCurvedStrip(outlines, name) {
  const apart = ([x, y], [otherX, otherY]) => Math.hypot(x - otherX, y - otherY);
  let length = 0;
  for (const { points } of outlines) {
    const half = Math.floor(points.length / 2);
    const [left, right] = [points.slice(0, half), points.slice(half, 2 * half).reverse()];
    const widths = left.map((point, i) => apart(point, right[i]));
    assertNear(widths, widths.map(() => 10), 0.01, `${name}, width`);
    const middle = left.map((point, i) => point.map((part, axis) => (part + right[i][axis]) / 2));
    for (let i = 1; i < half; i++) length += apart(middle[i - 1], middle[i]);
  }

  assertNear([length], [556.7 + outlines.length * 10], 0.1, `${name}, length with the tabs`);
}

await withTab(async tab => {
  // Design comes first, so that its curved pieces have to be worked out as the printing starts.
  await tab.visit("cube-trim.120.10000&paper=a4&strips=curved");
  for (const job of ["Design", "Print"]) {
    await tab.click(job);
    const pages = readPages(await tab.print());
    assert.equal(pages.length, 4, `curved from ${job}: each sheet should take one page`);
    pages.forEach((page, i) => checkCurvedPage(page, `curved from ${job}, page ${i + 1}`));
  }

  assert.equal((await tab.run(measureSheets)).length, 4);

  for (const [shape, perStrip, checkStrip] of [
    ["straight", 4, checkStraightStrip],
    ["curved", 3, checkCurvedStrip],
  ]) {
    await tab.visit(`cube-trim.120.10000&paper=a5&strips=${shape}`);
    const fromDesign = readPages(await tab.print());
    await tab.click("Print");
    const sheets = await tab.run(measureSheets);
    for (const [job, pages] of [["Design", fromDesign], ["Print", readPages(await tab.print())]]) {
      const name = `${shape} on A5 from ${job}`;
      assert.equal(pages.length, sheets.length, `${name}: each sheet should take one page`);
      const outlines = pages.flatMap(page => checkSizeAndRuler(page, papers.A5, name));
      assert.equal(outlines.length, 4 * perStrip, `${name}: it should have four strips' pieces`);
      while (outlines.length > 0) checkStrip(outlines.splice(0, perStrip), name);
    }
  }

  for (const [code, ink] of designs) {
    for (const [paper, size] of Object.entries(papers)) {
      await tab.visit(code);
      for (const label of ["Print", paper, ink]) await tab.click(label);
      const sheets = await tab.run(measureSheets);
      assert.ok(sheets.length > 1, `${code} should need several sheets`);

      // The browser's own Print command works from any tab.
      for (const job of ["Print", "Design"]) {
        await tab.click(job);
        const pages = readPages(await tab.print());
        const name = `${code} on ${paper} from ${job}`;
        assert.equal(pages.length, sheets.length, `${name}: each sheet should take one page`);
        pages.forEach((page, i) => checkPage(page, sheets[i], size, `${name}, page ${i + 1}`));
      }
    }
  }
});
