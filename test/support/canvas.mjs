// Reads back the numbers that are painted on the ball.

// Runs in the page. Keeps the labels of the latest picture in `window.painted`.
export function watchCanvas() {
  const watch = (method, note) => {
    const original = CanvasRenderingContext2D.prototype[method];
    CanvasRenderingContext2D.prototype[method] = function (...args) {
      if (this.canvas.id === "ball") note(this, ...args);
      original.apply(this, args);
    };
  };

  let disc;
  watch("clearRect", () => { window.painted = []; });
  watch("arc", (pen, middleX, middleY, radius) => {
    const { x, y } = pen.getTransform().transformPoint({ x: middleX, y: middleY });
    const beneath = [...pen.getImageData(x, y, 1, 1).data];
    disc = { x, y, radius: radius * pen.getTransform().a, beneath };
  });
  watch("fillText", (pen, number) => {
    // Only the chosen label has dark type.
    window.painted.push({ ...disc, number, isChosen: pen.fillStyle < "#800000" });
  });
}
