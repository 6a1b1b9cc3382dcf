// Opens the built site in Chromium, for what a page test can't see: a PDF, or a canvas's text.
import { spawn, spawnSync } from "node:child_process";
import { once } from "node:events";
import { mkdtemp, readFile, rm } from "node:fs/promises";
import { createServer } from "node:http";
import { tmpdir } from "node:os";
import { extname, join } from "node:path";
import { setTimeout as sleep } from "node:timers/promises";

const timeLimit = 300_000;
const types = { ".html": "text/html", ".js": "text/javascript", ".css": "text/css" };

// Calls `check` with a tab, and stops the browser and the server however that ends.
export async function withTab(check) {
  const program = findChromium();
  const server = createServer(serve).listen(0, "127.0.0.1");
  await once(server, "listening");
  const profile = await mkdtemp(join(tmpdir(), "ball-"));
  const flags = ["--headless", "--remote-debugging-pipe", "--disable-background-networking"];
  if (process.env.STET_NO_BROWSER_SANDBOX === "1") flags.push("--no-sandbox");
  const browser = spawn(program, [...flags, `--user-data-dir=${profile}`], {
    stdio: ["ignore", "ignore", "ignore", "pipe", "pipe"],
    timeout: timeLimit,
  });
  const exited = once(browser, "exit");
  const send = connect(browser, exited);
  try {
    await check(await openTab(send, `http://127.0.0.1:${server.address().port}`));
  } finally {
    server.close();
    await send("Browser.close").catch(() => browser.kill());
    await exited;
    await rm(profile, { recursive: true, force: true, maxRetries: 10 });
  }
}

function findChromium() {
  const { CHROME, CHROME_PATH } = process.env;
  const names = ["chrome-headless-shell", "chromium", "chromium-browser", "google-chrome"];
  const found = CHROME || CHROME_PATH || names.find(name => !spawnSync(name, ["--version"]).error);
  if (!found) throw new Error("Put Chromium on the PATH, or set CHROME_PATH.");
  return found;
}

function serve(request, response) {
  const { pathname } = new URL(request.url, "file:///");
  const file = join(process.env.SITE, pathname === "/" ? "index.html" : pathname);
  readFile(file).then(
    body => response.writeHead(200, { "content-type": types[extname(file)] ?? "" }).end(body),
    () => response.writeHead(404).end(),
  );
}

// Returns a function that sends a DevTools command, and waits for its result.
function connect(browser, exited) {
  const [commands, replies] = browser.stdio.slice(3);
  const stopped = exited.then(() => ({ error: { message: "Chromium stopped" } }));
  const waiting = new Map();
  let unread = "";

  // A broken pipe means that Chromium has gone, which `stopped` reports.
  for (const pipe of [commands, replies]) pipe.on("error", () => {});
  replies.setEncoding("utf8").on("data", text => {
    const messages = (unread + text).split("\0");
    unread = messages.pop();
    for (const reply of messages.map(json => JSON.parse(json))) waiting.get(reply.id)?.(reply);
  });

  return async (method, params, sessionId) => {
    const id = waiting.size + 1;
    const replied = new Promise(resolve => waiting.set(id, resolve));
    commands.write(JSON.stringify({ id, method, params, sessionId }) + "\0");
    const { result, error } = await Promise.race([replied, stopped]);
    if (error) throw new Error(`${method}: ${error.message}`);
    return result;
  };
}

async function openTab(sendToBrowser, origin) {
  const { targetId } = await sendToBrowser("Target.createTarget", { url: "about:blank" });
  const { sessionId } = await sendToBrowser("Target.attachToTarget", { targetId, flatten: true });
  const send = (method, params) => sendToBrowser(method, params, sessionId);
  const resize = (width, height) =>
    send("Emulation.setDeviceMetricsOverride", { width, height, deviceScaleFactor: 1, mobile: false });
  await resize(1280, 800);
  await send("Emulation.setEmulatedMedia", {
    features: [{ name: "prefers-reduced-motion", value: "reduce" }],
  });

  // Runs a function in the page, where it can see only its arguments.
  async function run(code, ...args) {
    const { result, exceptionDetails } = await send("Runtime.evaluate", {
      expression: `(${code})(...${JSON.stringify(args)})`, awaitPromise: true, returnByValue: true,
    });
    if (exceptionDetails) throw new Error(result.description);
    return result.value;
  }

  const settle = () => run(async () => {
    for (let frame = 0; frame < 3; frame++) await new Promise(requestAnimationFrame);
  });

  // Presses a mouse button at the first point of the ball's canvas, and lets go at the last.
  async function pressWith(button, points) {
    const box = await run(() => document.querySelector("#ball").getBoundingClientRect().toJSON());
    const mouse = (type, { x, y }) => send("Input.dispatchMouseEvent", {
      type, x: box.x + x, y: box.y + y, button, clickCount: 1,
      buttons: type === "mouseReleased" ? 0 : { left: 1, right: 2 }[button],
    });
    await mouse("mousePressed", points[0]);
    for (const point of points.slice(1)) await mouse("mouseMoved", point);
    await mouse("mouseReleased", points.at(-1));
    await settle();
  }

  return {
    run,
    settle,
    resize,
    async visit(code) {
      await send("Page.navigate", { url: `${origin}/?ball=${code}` });
      while (!(await run(() => document.querySelector("#ball") !== null))) await sleep(20);
    },
    async click(label) {
      await run(label => {
        const controls = [...document.querySelectorAll("button, label")];
        controls.find(control => control.textContent.trim() === label).click();
      }, label);
      await settle();
    },
    async hover(selector) {
      const { x, y } = await run(s => document.querySelector(s).getBoundingClientRect().toJSON(), selector);
      await send("Input.dispatchMouseEvent", { type: "mouseMoved", x: x + 5, y: y + 5 });
    },
    press: (...points) => pressWith("left", points),
    rightPress: point => pressWith("right", [point]),
    // Taps a point of the ball's canvas, and waits for any click that the browser makes of that.
    async tap({ x, y }) {
      const box = await run(() => document.querySelector("#ball").getBoundingClientRect().toJSON());
      for (const touchPoints of [[{ x: box.x + x, y: box.y + y }], []]) {
        const type = touchPoints.length > 0 ? "touchStart" : "touchEnd";
        await send("Input.dispatchTouchEvent", { type, touchPoints });
      }

      await sleep(400);
      await settle();
    },
    // Sends a key's repeats at 30 a second, as a keyboard does, without waiting for the page. Once
    // the page has taken them all, this returns the time at which the key was let go.
    async hold(selector, key, repeats) {
      await run(selector => document.querySelector(selector).focus(), selector);
      const start = performance.now(), taken = [];
      for (let i = 0; i < repeats; i++) {
        await sleep(Math.max(0, start + i * 1000 / 30 - performance.now()));
        taken.push(send("Input.dispatchKeyEvent", { ...key, type: "rawKeyDown", autoRepeat: i > 0 }));
      }

      const released = performance.now();
      await Promise.all([...taken, send("Input.dispatchKeyEvent", { ...key, type: "keyUp" })]);
      return released;
    },
    // The paper is whatever the page's styles ask for.
    async print() {
      const { data } = await send("Page.printToPDF", { preferCSSPageSize: true });
      return Buffer.from(data, "base64");
    },
  };
}
