#!/usr/bin/env node
// Prints real PDFs, since a page test isn't split into pages and can't see ink. The page tests
// check what's on the sheets, and this checks that each sheet reaches its paper at full size.
import assert from "node:assert/strict";
import { withTab } from "./support/chromium.mjs";
import { intersection, readPages } from "./support/pdf.mjs";

const papers = { A5: [210, 148], A4: [297, 210], Letter: [11 * 25.4, 8.5 * 25.4], A3: [420, 297] };

// Runs in the page, and measures in the sheets' own units, which are meant to print as millimeters.
function measureSheets() {
  return [...document.querySelectorAll(".sheet")].map(sheet => {
    const frame = sheet.getBoundingClientRect();
    const measure = element => {
      const { left, top, right, bottom } = element.getBoundingClientRect();
      return [left - frame.x, top - frame.y, right - frame.x, bottom - frame.y]
        .map(pixels => pixels * sheet.viewBox.baseVal.width / frame.width);
    };

    return {
      lines: [...sheet.querySelectorAll(".cut")].map(measure),
      unders: [...sheet.querySelectorAll(".goes-under")].map(mark => ({
        mark: measure(mark),
        body: measure(mark.closest(".piece").querySelector(".body")),
      })),
    };
  });
}

function assertNear(actual, expected, tolerance, what) {
  assert.equal(actual.length, expected.length, `${what}: too many or too few`);
  for (const [i, value] of actual.entries()) {
    assert.ok(Math.abs(value - expected[i]) <= tolerance, `${what}: ${value} for ${expected[i]}`);
  }
}

// Returns the lines to cut, which are the ruler's and then the pieces'.
function linesOn(page) {
  return page.paths.filter(path => path.isBlack && !path.isFilled);
}

function checkSizeAndRuler(page, size, name) {
  // Chromium rounds a page's size to its own grid.
  assertNear([page.across, page.down], size, 0.5, `${name}, size`);
  const [ruler] = linesOn(page);
  assertNear([ruler.box[2] - ruler.box[0]], [50], 0.01, `${name}, ruler`);
}

function checkInk(page, sheet, name) {
  const lines = linesOn(page).flatMap(line => line.box);
  assertNear(lines, sheet.lines.flat(), 0.05, `${name}, lines to cut`);

  // A dashed line is filled too, but has far more points.
  const shaded = page.paths.filter(path => path.isBlack && path.isFilled && path.points.length <= 5);
  const unders = sheet.unders.map(({ mark, body }) => intersection(mark, body));
  assertNear(shaded.flatMap(path => path.box), unders.flat(), 0.05, `${name}, shading`);
  assert.ok(
    shaded.length > 0 && shaded.every(path => 0.15 <= path.opacity && path.opacity <= 0.6),
    `${name}: the shading should be plain to see, and leave the number readable`,
  );
}

// These two measure one of cube-trim's strips, from its pieces' outlines.
function checkStraightStrip(outlines, name) {
  const boxes = outlines.map(outline => outline.box);
  assertNear(boxes.map(box => box[3] - box[1]), boxes.map(() => 10), 0.01, `${name}, width`);
  const length = boxes.reduce((sum, box) => sum + box[2] - box[0], 0);
  assertNear([length], [556.7 + outlines.length * 10], 0.1, `${name}, length with the tabs`);
}

// An outline goes out along one edge of its strip, and back along the other.
function checkCurvedStrip(outlines, name) {
  const apart = ([x, y], [otherX, otherY]) => Math.hypot(x - otherX, y - otherY);
  let length = 0;
  for (const { points } of outlines) {
    const half = Math.floor(points.length / 2);
    const [left, right] = [points.slice(0, half), points.slice(half, 2 * half).reverse()];
    const widths = left.map((point, i) => apart(point, right[i]));
    assertNear(widths, widths.map(() => 10), 0.01, `${name}, width`);
    const middle = left.map((point, i) => point.map((part, axis) => (part + right[i][axis]) / 2));
    for (let i = 1; i < half; i++) length += apart(middle[i - 1], middle[i]);
  }

  assertNear([length], [556.7 + outlines.length * 10], 0.1, `${name}, length with the tabs`);
}

function checkFourStrips(pages, perStrip, checkStrip, name) {
  const outlines = pages.flatMap(page => linesOn(page).slice(1));
  assert.equal(outlines.length, 4 * perStrip, `${name}: it should have four strips' pieces`);
  while (outlines.length > 0) checkStrip(outlines.splice(0, perStrip), name);
}

// Each has a design's link, its paper, any buttons to press first, and a check of its own.
const prints = [
  {
    code: "cube-trim.120.10000&paper=a4&strips=curved",
    paper: "A4",
    check(pages, _, name) {
      const counts = pages.map(page => linesOn(page).length - 1);
      assert.deepEqual(counts, [2, 2, 2, 2], `${name}: each page should have a strip's two pieces`);
      checkFourStrips(pages, 2, checkCurvedStrip, name);
    },
  },
  {
    code: "cube-trim.120.10000&paper=a5&strips=straight",
    paper: "A5",
    check: (pages, _, name) => checkFourStrips(pages, 4, checkStraightStrip, name),
  },
  {
    code: "cube-trim.120.10000&paper=a5&strips=curved",
    paper: "A5",
    check: (pages, _, name) => checkFourStrips(pages, 3, checkCurvedStrip, name),
  },

  // The first of these has dark and light strips, which are too narrow for words.
  ...[
    ["dodecahedron-split.300.6000.winter", "In color"],
    ["cube-split-fan.288.40000", "For colored paper"],
  ].flatMap(([code, ink]) => Object.keys(papers).map(paper => ({
    code,
    paper,
    buttons: ["Print", paper, ink, "Design"],
    check(pages, sheets, name) {
      assert.ok(sheets.length > 1, `${name} should need several sheets`);
      pages.forEach((page, i) => checkInk(page, sheets[i], `${name}, page ${i + 1}`));
    },
  }))),
];

await withTab(async tab => {
  for (const { code, paper, buttons = [], check } of prints) {
    await tab.visit(code);
    for (const label of buttons) await tab.click(label);

    // The browser's own Print command works from any tab. Design comes first, so that a link's
    // pieces have to be worked out as the printing starts.
    const fromDesign = readPages(await tab.print());
    await tab.click("Print");
    const sheets = await tab.run(measureSheets);
    for (const [job, pages] of [["Design", fromDesign], ["Print", readPages(await tab.print())]]) {
      const name = `${code} on ${paper} from ${job}`;
      assert.equal(pages.length, sheets.length, `${name}: each sheet should take one page`);
      pages.forEach((page, i) => checkSizeAndRuler(page, papers[paper], `${name}, page ${i + 1}`));
      check(pages, sheets, name);
    }
  }
});
