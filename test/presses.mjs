#!/usr/bin/env node
// Presses the ball in Weave, where its numbers are really painted, and reads where the guide goes.
import assert from "node:assert/strict";
import { watchCanvas } from "./support/canvas.mjs";
import { withTab } from "./support/chromium.mjs";

// Runs in the page. Returns the guide's strip, and then each button that's pressed.
function readPlace() {
  const pressed = [...document.querySelectorAll(".marks [aria-pressed='true']")];
  const strip = document.querySelector(".panel h2").textContent.split(" ")[1];
  return [strip, ...pressed.map(button => button.textContent)];
}

// Runs in the page. Returns the buttons' texts, and whether the pressed one is in view.
function readList() {
  const buttons = [...document.querySelectorAll(".marks button")];
  const { top, bottom } = buttons.find(button => button.ariaPressed === "true").getBoundingClientRect();
  const panel = document.querySelector(".panel");
  return {
    texts: buttons.map(button => button.textContent),
    isInView: panel.getBoundingClientRect().top <= top && bottom <= innerHeight,
  };
}

async function openGuide(tab, code) {
  await tab.visit(code);
  await tab.run(watchCanvas);
  await tab.click("Weave");
}

async function findLabel(tab, number) {
  return (await tab.run(() => window.painted)).find(label => label.number === `${number}`);
}

// Runs in the page. Returns a point beside a label where the ball is as painted as beneath it.
function findSameStrip({ x, y, radius, beneath }) {
  const pen = document.querySelector("#ball").getContext("2d");
  const around = Array.from({ length: 32 }, (_, i) =>
    ({ x: x + 4 * radius * Math.cos(i / 5), y: y + 4 * radius * Math.sin(i / 5) }));
  return around.find(point =>
    pen.getImageData(point.x, point.y, 1, 1).data.every((part, i) => Math.abs(part - beneath[i]) < 6));
}

async function pressTakraw(tab) {
  const takraw = "dodecahedron.130.20800.rattan.strip";
  await openGuide(tab, takraw);
  for (let strip = 0; strip < 4; strip++) await tab.click("Next strip");
  await tab.click("13 under B");
  const thirteen = await findLabel(tab, 13);
  for (const point of [thirteen, await tab.run(findSameStrip, thirteen), { x: 5, y: 5 }]) {
    await tab.press(point);
    assert.deepEqual(await tab.run(readPlace), ["E", "13 under B"]);
  }

  await tab.press(await findLabel(tab, 27));
  assert.deepEqual(await tab.run(readPlace), ["E", "27 over D"]);
  await openGuide(tab, takraw);
  assert.deepEqual(await tab.run(readPlace), ["E", "27 over D"]);
}

// This ball is one strip, which has each number twice.
async function pressPrism(tab) {
  await openGuide(tab, "prism.120.10000&paper=a4");
  for (const [from, to] of [["3 under A", "3 under A"], ["4 under A", "3 over A"]]) {
    await tab.click(from);
    await tab.press(await findLabel(tab, 3));
    assert.deepEqual(await tab.run(readPlace), ["A", to]);
  }
}

// The same numbers from 0 to 1 on every run.
let seed = 1;
const random = () => (seed = seed * 48271 % 2147483647) / 2147483647;

// Half of these points are on a label or just beside one.
function anyPoint(labels, side) {
  const label = labels[Math.floor(2 * labels.length * random())];
  if (!label) return { x: side * random(), y: side * random() };
  const [reach, angle] = [1.6 * label.radius * random(), 2 * Math.PI * random()];
  return { x: label.x + reach * Math.cos(angle), y: label.y + reach * Math.sin(angle) };
}

async function pressAnywhere(tab, code, buttons) {
  await openGuide(tab, code);
  for (const label of buttons) await tab.click(label);
  const side = await tab.run(() => document.querySelector("#ball").width);
  const counts = { drags: 0, numbers: 0, elsewhere: 0 };
  for (let round = 0; round < 30; round++) {
    const [before, labels] = [await tab.run(readPlace), await tab.run(() => window.painted)];
    const point = anyPoint(labels, side);
    const beyond = label => Math.hypot(point.x - label.x, point.y - label.y) - label.radius;

    // A label's rim is a line of some width, so a press on that may go either way.
    if (labels.some(label => beyond(label) > 0 && beyond(label) < 2)) continue;
    const hit = labels.find(label => beyond(label) <= 0);
    const isDrag = round % 6 === 5;
    await tab.press(...(isDrag ? [point, { x: point.x + 40, y: point.y }] : [point]));
    const [after, painted] = [await tab.run(readPlace), await tab.run(() => window.painted)];
    if (isDrag) {
      assert.deepEqual(after, before, `${code}: a drag should leave the guide alone`);
      assert.notDeepEqual(painted, labels, `${code}: a drag should turn the ball`);
      counts.drags++;
    } else if (hit) {
      const { texts, isInView } = await tab.run(readList);
      const button = [before[1], ...texts].find(text => text.startsWith(`${hit.number} `));
      assert.deepEqual(after, [before[0], button], code);
      assert.ok(isInView, `${code}: ${button} should come into view`);
      counts.numbers++;
    } else {
      assert.deepEqual([after, painted], [before, labels], `${code}: nothing should change`);
      counts.elsewhere++;
    }
  }

  assert.ok(Object.values(counts).every(count => count >= 2), JSON.stringify(counts));
}

await withTab(async tab => {
  await pressAnywhere(tab, "icosahedron-trim", ["Next strip", "Next strip"]);
  await pressAnywhere(tab, "octahedron-fan-fan.120.3000", ["Show the later strips too", "Solid"]);
  await pressAnywhere(tab, "prism-trim-trim-trim.200", []);
  await pressTakraw(tab);
  await pressPrism(tab);
});
