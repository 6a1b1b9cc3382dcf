// Reads just enough of Chromium's PDFs to measure them, in millimeters from a page's top left.
import { inflateSync } from "node:zlib";

const millimetersPerPoint = 25.4 / 72;

// Returns each page's size, its drawing commands, and the straight-sided paths that are painted on it.
export function readPages(bytes) {
  const found = bytes.toString("latin1").matchAll(/^(\d+) 0 obj\n([^]*?)\nendobj$/gm);
  const objects = new Map([...found].map(([, id, body]) => [id, body]));
  return [...objects.values()].filter(body => body.startsWith("<</Type /Page\n")).map(page => {
    const [across, down] = page.match(/\/MediaBox \[0 0 (\S+) (\S+)\]/).slice(1)
      .map(points => points * millimetersPerPoint);
    const contents = objects.get(page.match(/\/Contents (\d+)/)[1]);
    const packed = Buffer.from(contents.match(/stream\n([^]*)\nendstream/)[1], "latin1");
    const drawing = packed.length === 0 ? "" : inflateSync(packed).toString();
    return { across, down, drawing, paths: readPaths(drawing, down, objects) };
  });
}

// A box is [left, top, right, bottom].
export function intersection(a, b) {
  return a.map((side, i) => (i < 2 ? Math.max(side, b[i]) : Math.min(side, b[i])));
}

function boxAround(points) {
  const [xs, ys] = [0, 1].map(axis => points.map(point => point[axis]));
  return [Math.min(...xs), Math.min(...ys), Math.max(...xs), Math.max(...ys)];
}

function readPaths(drawing, down, objects) {
  let state = {
    transform: (x, y) => [x * millimetersPerPoint, down - y * millimetersPerPoint],
    clip: [-Infinity, -Infinity, Infinity, Infinity],
    isBlack: true,
    opacity: 1,
  };
  let points = [];
  const saved = [], paths = [];
  for (const line of drawing.split("\n")) {
    const words = line.split(" ");
    const [a, b, c, d, e, f] = words.map(Number);
    const { transform, clip, isBlack, opacity } = state;
    switch (words.at(-1)) {
      case "q": saved.push({ ...state }); break;
      case "Q": state = saved.pop(); break;
      case "cm": state.transform = (x, y) => transform(a * x + c * y + e, b * x + d * y + f); break;
      case "rg": state.isBlack = a + b + c === 0; break;
      case "gs": state.opacity = opacityIn(objects.get(words[0].replace("/G", ""))); break;
      case "m": case "l": points.push(transform(a, b)); break;
      case "re": points.push(transform(a, b), transform(a + c, b + d)); break;
      case "n":
        state.clip = intersection(clip, boxAround(points));
        points = [];
        break;
      case "f": case "S": {
        const box = intersection(clip, boxAround(points));
        paths.push({ box, points, isFilled: line === "f", isBlack, opacity });
        points = [];
      }
    }
  }

  return paths;
}

function opacityIn(settings) {
  return Number(settings.match(/\/ca ([\d.]+)/)[1]);
}
