#!/usr/bin/env node
// Presses the ball in Weave, where its numbers are really painted, and reads where the guide goes.
import assert from "node:assert/strict";
import { watchCanvas } from "./support/canvas.mjs";
import { withTab } from "./support/chromium.mjs";

// Runs in the page. Returns the guide's strip, and then each button that's pressed.
function readPlace() {
  const pressed = [...document.querySelectorAll(".marks [aria-pressed='true']")];
  const strip = document.querySelector(".panel h2").textContent.split(" ")[1];
  return [strip, ...pressed.map(button => button.textContent)];
}

async function openGuide(tab, code) {
  await tab.visit(code);
  await tab.run(watchCanvas);
  await tab.click("Weave");
}

async function findLabel(tab, number) {
  return (await tab.run(() => window.painted)).find(label => label.number === `${number}`);
}

// Runs in the page. Returns a point beside a label where the ball is as painted as beneath it.
function findSameStrip({ x, y, radius, beneath }) {
  const pen = document.querySelector("#ball").getContext("2d");
  const around = Array.from({ length: 32 }, (_, i) =>
    ({ x: x + 4 * radius * Math.cos(i / 5), y: y + 4 * radius * Math.sin(i / 5) }));
  return around.find(point =>
    pen.getImageData(point.x, point.y, 1, 1).data.every((part, i) => Math.abs(part - beneath[i]) < 6));
}

async function pressTakraw(tab) {
  const takraw = "dodecahedron.130.20800.rattan.strip";
  await openGuide(tab, takraw);
  for (let strip = 0; strip < 4; strip++) await tab.click("Next strip");
  await tab.click("13 under B");
  const thirteen = await findLabel(tab, 13);
  for (const point of [thirteen, await tab.run(findSameStrip, thirteen), { x: 5, y: 5 }]) {
    await tab.press(point);
    assert.deepEqual(await tab.run(readPlace), ["E", "13 under B"]);
  }

  await tab.press(await findLabel(tab, 27));
  assert.deepEqual(await tab.run(readPlace), ["E", "27 over D"]);
  await openGuide(tab, takraw);
  assert.deepEqual(await tab.run(readPlace), ["E", "27 over D"]);
}

await withTab(async tab => {
  await pressTakraw(tab);
});
