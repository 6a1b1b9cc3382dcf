// The canvas that shows the ball.
import browser
import ../picture/bands
import ../picture/camera
import ../picture/paint
import ../picture/scene { Pose, Scene }
import ../rules/width
import ../state/studio

// The ball's radius, as a share of the canvas's side.
const radius = 0.45

var pixels = 0

live strip_angle = 2.0 * width.in_millimeters(studio.strip_width) / F64(studio.chosen.diameter)
live all_bands = bands.of_ball(studio.woven, @strip_angle)

fn measure(canvas: HTMLCanvasElement) {
  @pixels = (F64(canvas.client_width) * window.device_pixel_ratio).to_int_clamped(1, 2000)
}

fn draw(canvas: HTMLCanvasElement) {
  pen = paint.start(canvas, @pixels, radius) else return
  seen = Scene(@all_bands, Pose { turn: camera.first_turn() })
  paint.far_side(pen, seen, studio.tints)
  paint.near_side(pen, seen, studio.tints)
}

pub view Stage() {
  task redraw {
    restart on @pixels, studio.chosen

    await next_draw()
    draw(document.element("canvas#ball"))
  }

  <section class="stage dark" aria-label="The ball">
    <Caption/>
    <div class="frame">
      <canvas
        id="ball"
        role="img"
        aria-label="A woven ball"
        on.mount={ResizeObserver(_ => measure(element)).observe(element)}
      ></canvas>
    </div>
  </section>
}

view Caption() {
  strips = studio.woven.weave.strips.size.with_noun("strip", "strips")

  <hgroup>
    <h2>{studio.shape.title()}</h2>
    <p role="status">
      "{strips} · {studio.woven.crossing_count()} crossings · {studio.chosen.diameter} mm"
    </p>
  </hgroup>
}
