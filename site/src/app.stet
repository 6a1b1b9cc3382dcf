import browser
import ./picture/bands
import ./picture/camera
import ./picture/paint
import ./picture/scene { Pose, Scene }
import ./rules/ball { Ball }
import ./rules/recipe { Recipe }
import ./rules/schemes { Coloring, Scheme }

fn draw(canvas: HTMLCanvasElement) {
  woven = Ball(Recipe { seed: :icosahedron, steps: [:trim] }.solid())
  pen = paint.start(canvas, 420, 0.43) else return
  width = 0.85 * (woven.opening_widths().min() else 0.0)
  seen = Scene(bands.of_ball(woven, width), Pose { turn: camera.first_turn() })
  tints = Coloring.strip.choose(woven).map(color => Scheme.festival.colors()[color])
  paint.far_side(pen, seen, tints)
  paint.near_side(pen, seen, tints)
}

view Page() {
  <main><canvas role="img" aria-label="A woven ball" on.mount={draw(element)}></canvas></main>
}
