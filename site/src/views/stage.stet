// The stage that shows the ball, and lets a person turn it and press it.
import browser
import icons { Icon }
import extra/gestures
import ../state/guide
import ../state/studio
import ../state/viewer
import ./ball_canvas { radius }

// How far an arrow key rolls the ball, in radians.
const key_roll = 0.15

var pixels = 0

fn measure(canvas: HTMLCanvasElement) {
  @pixels = (F64(canvas.client_width) * window.device_pixel_ratio).to_int_clamped(1, 2000)
}

// While it `is_guiding`, the ball has numbers on it, and `on.pick` hears which one is pressed.
pub view Stage(is_guiding: Bool, on.pick: Int) {
  var pointers = gestures.Pointers.new()

  fn drag(event: PointerEvent) {
    motion = @pointers.move(event) else return
    viewer.roll(motion.dx / (radius * event.width), motion.dy / (radius * event.width))
  }

  fn pick(event: PointerEvent) {
    (across, down) = (event.x / event.width, event.y / event.height)
    number = ball_canvas.number_at(document.element("canvas#ball"), across, down) else return
    on.pick(number)
  }

  task redraw {
    restart on @pixels,
      studio.chosen,
      viewer.appearance,
      is_guiding,
      guide.strip,
      guide.crossing,
      guide.shows_later_strips

    await next_draw()
    ball_canvas.draw(document.element("canvas#ball"), @pixels, is_guiding)
  }

  <section class="stage dark" aria-label="The ball">
    <Caption/>
    <div class="frame">
      <canvas
        id="ball"
        role="img"
        aria-label="The woven ball. Drag it or press the arrow keys to turn it."
        tabindex="0"
        on.pointerdown={if event.button == 0 { @pointers.press(event) }}
        on.pointermove={drag(event)}
        on.pointerup={if @pointers.lift(event) and is_guiding { pick(event) }}
        // A tap can scroll the page, and its click would then press whatever came under the finger.
        on.touchend.prevent={}
        on.pointercancel={@pointers.cancel(event)}
        on.keydown.left.prevent={viewer.roll(-key_roll, 0.0)}
        on.keydown.right.prevent={viewer.roll(key_roll, 0.0)}
        on.keydown.up.prevent={viewer.roll(0.0, -key_roll)}
        on.keydown.down.prevent={viewer.roll(0.0, key_roll)}
        on.mount={ResizeObserver(_ => measure(element)).observe(element)}
      ></canvas>
    </div>
    <Toolbar/>
  </section>
}

view Caption() {
  strips = studio.woven.weave.strips.size.with_noun("strip", "strips")

  <hgroup>
    <h2>{studio.recipe.title()}</h2>
    <p role="status">
      "{strips} · {studio.woven.crossing_count()} crossings · {studio.chosen.diameter} mm"
    </p>
  </hgroup>
}

view Toolbar() {
  <div class="row tools">
    <div class="segmented" role="group" aria-label="Show">
      <button aria-pressed={viewer.shows_solid} on.click={viewer.show_solid(true)}>"Solid"</button>
      <button aria-pressed={not viewer.shows_solid} on.click={viewer.show_solid(false)}>
        "Ball"
      </button>
    </div>
    <button
      class="ghost end"
      aria-pressed={viewer.is_spinning}
      on.click={viewer.set_spinning(not viewer.is_spinning)}
    >
      <Icon name={icons.rotate_3d}/>"Spin"
    </button>
  </div>
}
