#!/usr/bin/env node
// Follows the guide with the sheets in hand, and checks each number that's painted on the ball.
import assert from "node:assert/strict";
import { watchCanvas } from "./support/canvas.mjs";
import { withTab } from "./support/chromium.mjs";

// Runs in the page. Returns every printed mark, in order.
function readSheets() {
  return [...document.querySelectorAll(".mark")].map(mark => {
    const piece = mark.closest(".piece");
    const name = piece.querySelector(".name").textContent;
    return {
      piece: name,
      strip: name.replace(/\d+/, ""),
      number: mark.querySelector(".crossing").textContent,
      level: mark.querySelector(".goes-under") ? "under" : "over",
      color: getComputedStyle(piece.querySelector(".body")).fill.match(/\d+/g).map(Number),
    };
  });
}

// Runs in the page. Returns a piece's name and a button's text for each crossing in the guide.
function readGuide() {
  return [...document.querySelectorAll(".marks button")].map(button => [
    button.closest(".run").querySelector("strong").textContent,
    button.textContent,
  ]);
}

// Light and shade scale a color's red, green and blue together, so this compares their ratios.
function nearestColor(seen, colors) {
  const likeness = color =>
    color.reduce((sum, part, i) => sum + part * seen[i], 0) / Math.hypot(...color);
  return colors.reduce((best, color) => (likeness(color) > likeness(best) ? color : best));
}

function checkPicture(labels, chosen, marks) {
  assert.ok(labels.length > 1, `${chosen.number} should have labeled neighbors`);
  const lit = labels.filter(label => label.isChosen);
  assert.deepEqual(lit.map(label => label.number), [chosen.number]);
  for (const [i, label] of labels.entries()) {
    const pair = marks.filter(mark => mark.number === label.number);
    assert.ok(pair.some(mark => mark.strip === chosen.strip), `${label.number} is a stray`);
    assert.equal(label.beneath[3], 255, `${label.number} should be painted on a strip`);
    assert.deepEqual(
      nearestColor(label.beneath, marks.map(mark => mark.color)),
      pair.find(mark => mark.level === "over").color,
      `${label.number} should be painted on the strip that the sheets put on top`,
    );

    for (const other of labels.slice(0, i)) {
      const gap = Math.hypot(label.x - other.x, label.y - other.y) - label.radius - other.radius;
      assert.ok(gap >= 0, `${label.number} covers part of ${other.number}`);
    }
  }
}

async function followGuide(tab, code, stripCount) {
  await tab.visit(code);
  await tab.click("Print");
  const marks = await tab.run(readSheets);
  const strips = new Set(marks.map(mark => mark.strip));
  assert.equal(strips.size, stripCount);
  const caption = mark => {
    const other = marks.find(other => other !== mark && other.number === mark.number);
    return `${mark.number} ${mark.level} ${other.strip}`;
  };

  await tab.run(watchCanvas);
  await tab.click("Weave");
  await tab.click("Show the later strips too");
  for (const strip of strips) {
    const own = marks.filter(mark => mark.strip === strip);
    assert.deepEqual(await tab.run(readGuide), own.map(mark => [mark.piece, caption(mark)]));
    checkPicture(await tab.run(() => window.painted), own[0], marks);

    // These presses take the view right round the strip.
    for (const chosen of [1, 2, 3].map(quarter => own[Math.floor(quarter * own.length / 4)])) {
      await tab.click(caption(chosen));
      checkPicture(await tab.run(() => window.painted), chosen, marks);
    }

    await tab.click("Next strip");
  }
}

await withTab(async tab => {
  await followGuide(tab, "icosahedron-trim", 10);
  await followGuide(tab, "dodecahedron-split.300.20000", 30);
  await followGuide(tab, "prism-trim-trim-trim.200", 1);
});
