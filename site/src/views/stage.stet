// The canvas that shows the ball.
import browser
import icons { Icon }
import vectors { vec2 }
import extra/gestures
import ../picture/bands
import ../picture/faces
import ../picture/labels
import ../picture/numbering { Label }
import ../picture/paint { Pen }
import ../picture/scene { Scene }
import ../picture/sight { Sight }
import ../picture/surface { Surface }
import ../rules/marks
import ../state/guide
import ../state/studio
import ../state/viewer
import ./guide_panel

// The ball's radius, as a share of the canvas's side.
const radius = 0.45

// How far an arrow key rolls the ball, in radians.
const key_roll = 0.15

var pixels = 0

live strip_angle = marks.on_sphere(studio.strip_width, studio.chosen.diameter)
live all_bands = bands.of_ball(studio.woven, @strip_angle)
live solid_surface = Frozen.of(Surface(studio.woven.solid))

live guide_tints = List.filled_by(studio.tints.size, strip => if strip == guide.strip {
  studio.tints[strip]
} else {
  paint.dimmed(studio.tints[strip])
})

fn measure(canvas: HTMLCanvasElement) {
  @pixels = (F64(canvas.client_width) * window.device_pixel_ratio).to_int_clamped(1, 2000)
}

// Returns none once the solid has faded away.
fn current_sight() -> Sight? {
  if viewer.appearance.roundness < 1.0 {
    Sight(@solid_surface, viewer.appearance.turn)
  } else {
    none
  }
}

fn current_scene(is_guiding: Bool, solid: Sight?) -> Scene {
  shows_all = not is_guiding or guide.shows_later_strips
  shown = @all_bands[..@all_bands.partition_point(band => shows_all or band.strip <= guide.strip)]
  if viewer.appearance.roundness == 0.0 and solid is some(in_sight) {
    Scene.on_solid(shown, viewer.appearance, in_sight)
  } else {
    Scene(shown, viewer.appearance)
  }
}

fn draw(canvas: HTMLCanvasElement, is_guiding: Bool) {
  pen = paint.start(canvas, @pixels, radius) else return
  solid = current_sight()
  seen = current_scene(is_guiding, solid)
  tints = if is_guiding { @guide_tints } else { studio.tints }
  paint.far_side(pen, seen, tints)
  if solid is some(in_sight) {
    pen.global_alpha = 1.0 - viewer.appearance.roundness
    faces.draw(pen, studio.woven.solid, in_sight, 0.005)
    pen.global_alpha = 1
  }

  paint.near_side(pen, seen, tints)
  if is_guiding { draw_numbers(pen, label_radius(canvas), solid) }
}

// A label's radius is 15 pixels, unless the crossings are too close together for that.
fn label_radius(canvas: HTMLCanvasElement) -> F64 {
  min(15.0 / (radius * F64(canvas.client_width)), 1.4 / F64(studio.woven.crossing_count()).sqrt())
}

fn current_labels(size: F64, solid: Sight?) -> List<Label> {
  // A number on the face in front of its crossing would mark a crossing that isn't there.
  passes = guide.passes.filter(pass => {
    in_sight = solid else return true
    pass.crossing == guide.crossing or in_sight.shows_midpoint(studio.woven.edge(pass.crossing))
  })

  numbering.of_strip(studio.woven, passes, guide.crossing, viewer.appearance, size)
}

fn draw_numbers(pen: Pen, size: F64, solid: Sight?) {
  for label in current_labels(size, solid) {
    labels.draw(pen, label, size, label.number == guide.crossing)
  }
}

// While it `is_guiding`, the stage picks out the strip that's being woven, and numbers it.
pub view Stage(is_guiding: Bool) {
  var pointers = gestures.Pointers.new()

  fn drag(event: PointerEvent) {
    motion = @pointers.move(event) else return
    viewer.roll(motion.dx / (radius * event.width), motion.dy / (radius * event.width))
  }

  fn pick(event: PointerEvent) {
    point = vec2(event.x / event.width - 0.5, event.y / event.height - 0.5) / radius
    size = label_radius(document.element("canvas#ball"))
    pressed = current_labels(size, current_sight())
        .first_where(label => (label.point - point).length() < size)
      else return
    guide.choose_number(pressed.number)
    guide_panel.show_pressed()
  }

  task redraw {
    restart on @pixels,
      studio.chosen,
      viewer.appearance,
      is_guiding,
      guide.strip,
      guide.crossing,
      guide.shows_later_strips

    await next_draw()
    draw(document.element("canvas#ball"), is_guiding)
  }

  <section class="stage dark" aria-label="The ball">
    <Caption/>
    <div class="frame">
      <canvas
        id="ball"
        role="img"
        aria-label="The woven ball. Drag it or press the arrow keys to turn it."
        tabindex="0"
        on.pointerdown={if event.button == 0 { @pointers.press(event) }}
        on.pointermove={drag(event)}
        on.pointerup={if @pointers.lift(event) and is_guiding { pick(event) }}
        // A tap can scroll the page, and its click would then press whatever came under the finger.
        on.touchend.prevent={}
        on.pointercancel={@pointers.cancel(event)}
        on.keydown.left.prevent={viewer.roll(-key_roll, 0.0)}
        on.keydown.right.prevent={viewer.roll(key_roll, 0.0)}
        on.keydown.up.prevent={viewer.roll(0.0, -key_roll)}
        on.keydown.down.prevent={viewer.roll(0.0, key_roll)}
        on.mount={ResizeObserver(_ => measure(element)).observe(element)}
      ></canvas>
    </div>
    <Toolbar/>
  </section>
}

view Caption() {
  strips = studio.woven.weave.strips.size.with_noun("strip", "strips")

  <hgroup>
    <h2>{studio.recipe.title()}</h2>
    <p role="status">
      "{strips} · {studio.woven.crossing_count()} crossings · {studio.chosen.diameter} mm"
    </p>
  </hgroup>
}

view Toolbar() {
  <div class="row tools">
    <div class="segmented" role="group" aria-label="Show">
      <button aria-pressed={viewer.shows_solid} on.click={viewer.show_solid(true)}>"Solid"</button>
      <button aria-pressed={not viewer.shows_solid} on.click={viewer.show_solid(false)}>
        "Ball"
      </button>
    </div>
    <button
      class="ghost end"
      aria-pressed={viewer.is_spinning}
      on.click={viewer.set_spinning(not viewer.is_spinning)}
    >
      <Icon name={icons.rotate_3d}/>"Spin"
    </button>
  </div>
}
