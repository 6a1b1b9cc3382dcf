#!/usr/bin/env node
// Presses the ball in Weave, where its numbers are really painted, and reads where the guide goes.
import assert from "node:assert/strict";
import { watchCanvas } from "./support/canvas.mjs";
import { withTab } from "./support/chromium.mjs";

// Runs in the page. Returns the guide's strip, and then each button that's pressed.
function readPlace() {
  const pressed = [...document.querySelectorAll(".marks [aria-pressed='true']")];
  const strip = document.querySelector(".panel h2").textContent.split(" ")[1];
  return [strip, ...pressed.map(button => button.textContent)];
}

// Runs in the page. The pressed button is only in view if the ball is too, and doesn't cover it.
function readList() {
  const [button, ball, stage, panel] = [".marks [aria-pressed='true']", "#ball", ".stage", ".panel"]
    .map(selector => document.querySelector(selector).getBoundingClientRect());
  const highest = stage.right <= panel.left ? panel.top : stage.bottom;
  return {
    texts: [...document.querySelectorAll(".marks button")].map(other => other.textContent),
    top: button.top,
    isInView: highest <= button.top && button.bottom <= innerHeight && ball.top >= 0,
  };
}

async function openGuide(tab, code) {
  await tab.visit(code);
  await tab.run(watchCanvas);
  await tab.click("Weave");
}

async function findLabel(tab, number) {
  return (await tab.run(() => window.painted)).find(label => label.number === `${number}`);
}

// Runs in the page. Returns a point beside a label where the ball is as painted as beneath it.
function findSameStrip({ x, y, radius, beneath }) {
  const pen = document.querySelector("#ball").getContext("2d");
  const around = Array.from({ length: 32 }, (_, i) =>
    ({ x: x + 4 * radius * Math.cos(i / 5), y: y + 4 * radius * Math.sin(i / 5) }));
  return around.find(point =>
    pen.getImageData(point.x, point.y, 1, 1).data.every((part, i) => Math.abs(part - beneath[i]) < 6));
}

async function pressTakraw(tab) {
  const takraw = "dodecahedron.130.20800.rattan.strip";
  await openGuide(tab, takraw);
  for (let strip = 0; strip < 4; strip++) await tab.click("Next strip");
  await tab.click("13 under B");
  const thirteen = await findLabel(tab, 13);
  for (const point of [thirteen, await tab.run(findSameStrip, thirteen), { x: 5, y: 5 }]) {
    await tab.press(point);
    assert.deepEqual(await tab.run(readPlace), ["E", "13 under B"]);
  }

  // A number only takes the left button, and only in Weave.
  const twentySeven = await findLabel(tab, 27);
  await tab.rightPress(twentySeven);
  assert.deepEqual(await tab.run(readPlace), ["E", "13 under B"]);
  await tab.click("Design");
  await tab.press(twentySeven);
  await tab.click("Weave");
  assert.deepEqual(await tab.run(readPlace), ["E", "13 under B"]);

  await tab.press(twentySeven);
  assert.deepEqual(await tab.run(readPlace), ["E", "27 over D"]);
  await openGuide(tab, takraw);
  assert.deepEqual(await tab.run(readPlace), ["E", "27 over D"]);
}

// This ball is one strip, which has each number twice.
async function pressPrism(tab) {
  await openGuide(tab, "prism.120.10000&paper=a4");
  for (const [from, to] of [["3 under A", "3 under A"], ["4 under A", "3 over A"]]) {
    await tab.click(from);

    // Crossing 3 is too near the rim to be numbered while 4 faces the eye, so this turns the ball.
    if (from === "4 under A") await tab.press(await findLabel(tab, 4), await findLabel(tab, 5));
    await tab.press(await findLabel(tab, 3));
    assert.deepEqual(await tab.run(readPlace), ["A", to]);
  }
}

// The same numbers from 0 to 1 on every run.
let seed = 1;
const random = () => (seed = seed * 48271 % 2147483647) / 2147483647;

// Half of these points are on a label or just beside one.
function anyPoint(labels, side) {
  const label = labels[Math.floor(2 * labels.length * random())];
  if (!label) return { x: side * random(), y: side * random() };
  const [reach, angle] = [1.6 * label.radius * random(), 2 * Math.PI * random()];
  return { x: label.x + reach * Math.cos(angle), y: label.y + reach * Math.sin(angle) };
}

async function pressAnywhere(tab, code, buttons) {
  await openGuide(tab, code);
  for (const label of buttons) await tab.click(label);
  const side = await tab.run(() => document.querySelector("#ball").width);
  const counts = { drags: 0, numbers: 0, elsewhere: 0 };
  for (let round = 0; round < 30; round++) {
    const [before, labels] = [await tab.run(readPlace), await tab.run(() => window.painted)];
    const point = anyPoint(labels, side);
    const beyond = label => Math.hypot(point.x - label.x, point.y - label.y) - label.radius;

    // A label's rim is a line of some width, so a press on that may go either way.
    if (labels.some(label => beyond(label) > 0 && beyond(label) < 2)) continue;
    const hit = labels.find(label => beyond(label) <= 0);
    const isDrag = round % 6 === 5;
    await tab.press(...(isDrag ? [point, { x: point.x + 40, y: point.y }] : [point]));
    const [after, painted] = [await tab.run(readPlace), await tab.run(() => window.painted)];
    if (isDrag) {
      assert.deepEqual(after, before, `${code}: a drag should leave the guide alone`);
      assert.notDeepEqual(painted, labels, `${code}: a drag should turn the ball`);
      counts.drags++;
    } else if (hit) {
      const { texts, isInView } = await tab.run(readList);
      const button = [before[1], ...texts].find(text => text.startsWith(`${hit.number} `));
      assert.deepEqual(after, [before[0], button], code);
      assert.ok(isInView, `${code}: ${button} should come into view`);
      counts.numbers++;
    } else {
      assert.deepEqual([after, painted], [before, labels], `${code}: nothing should change`);
      counts.elsewhere++;
    }
  }

  assert.ok(Object.values(counts).every(count => count >= 2), JSON.stringify(counts));
}

// Scrolls the pressed button to heights above, in and below the window, and presses its number.
async function pressAfterScrolling(tab, width, height) {
  await tab.resize(width, height);
  await openGuide(tab, "prism-trim-trim.200.10000&paper=a4");
  await tab.click("122 over A");
  const seen = new Set();
  for (let top = -100; top < height + 100; top += 35) {
    await tab.run(distance => {
      for (const scroller of [window, document.querySelector(".panel")]) scroller.scrollBy(0, distance);
    }, (await tab.run(readList)).top - top);
    const before = await tab.run(readList);
    await tab.press(await findLabel(tab, 122));
    const after = await tab.run(readList);
    assert.deepEqual(await tab.run(readPlace), ["A", "122 over A"]);
    assert.ok(after.isInView, `from ${top} px, the button should come into view`);
    assert.ok(!before.isInView || after.top === before.top, `from ${top} px, nothing should scroll`);
    seen.add(before.isInView);
  }

  assert.equal(seen.size, 2);
}

// The first scroll lifts the ball, so a button comes to be where a finger on its foot was.
async function tapOnPhone(tab) {
  await tab.resize(360, 640);
  await openGuide(tab, "prism-trim-trim.200.10000&paper=a4");
  for (let round = 0; round < 5; round++) {
    await tab.run(() => scrollTo(0, 0));
    await tab.settle();
    const [lowest] = (await tab.run(() => window.painted)).sort((a, b) => b.y - a.y);
    await tab.tap(lowest);
    assert.equal(parseInt((await tab.run(readPlace))[1]), Number(lowest.number));
  }
}

await withTab(async tab => {
  await pressAnywhere(tab, "icosahedron-trim", ["Next strip", "Next strip"]);
  await pressAnywhere(tab, "octahedron-fan-fan.120.3000", ["Show the later strips too", "Solid"]);
  await pressAnywhere(tab, "prism-trim-trim-trim.200", []);
  await pressTakraw(tab);
  await pressPrism(tab);
  await pressAfterScrolling(tab, 1280, 800);
  await pressAfterScrolling(tab, 360, 640);
  await tapOnPhone(tab);
});
