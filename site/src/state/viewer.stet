// How the ball is being looked at.
import ../picture/camera
import ../picture/scene { Appearance }
import ../rules/sphere { Vector }
import ./studio

// In radians a second.
const spin_speed = 0.16

pub var appearance = Appearance { turn: camera.first_turn() }
pub var is_spinning = not prefers_stillness()
pub var shows_solid = false

fn prefers_stillness() -> Bool { Window.matches_media("(prefers-reduced-motion: reduce)") }

pub fn set_spinning(is_on: Bool) { @is_spinning = is_on }
pub fn show_solid(is_on: Bool) { @shows_solid = is_on }

// A ball that's turned by hand stays where it's put.
pub fn roll(right: F64, down: F64) {
  face.stop()
  @is_spinning = false
  @appearance.turn = camera.rolled(@appearance.turn, right, down)
}

// Turns the ball until this point of it faces the eye.
pub action face(point: Vector) {
  restart if running

  @is_spinning = false
  (from, to) = (@appearance.turn, camera.facing(@appearance.turn, point))
  await ease(450.0, share => @appearance.turn = from.slerp(to, share))
}

task spin {
  run while @is_spinning

  var last_frame = await Window.next_frame()
  loop {
    now = await Window.next_frame()

    // A hidden tab gets no frames, so a long gap counts as a short one.
    seconds = min(now - last_frame, 100.0) / 1000.0
    @appearance.turn = camera.rolled(@appearance.turn, spin_speed * seconds, 0.0)
    last_frame = now
  }
}

// Each new solid grows its strips, and then swells into a ball.
task regrow {
  restart on studio.recipe

  if prefers_stillness() {
    @appearance.grown = 1.0
    return
  }

  @appearance = Appearance { ..@appearance, grown: 0.0, roundness: 0.0 }
  await ease(700.0, share => @appearance.grown = share)
}

task swell {
  run while @appearance.grown == 1.0
  restart on @shows_solid

  (from, to) = (@appearance.roundness, if @shows_solid { 0.0 } else { 1.0 })
  await ease(500.0, share => @appearance.roundness = from * (1.0 - share) + to * share)
}

// Calls `show` on each frame, with a share that eases from 0 to exactly 1.
fn ease(milliseconds: F64, show: fn(F64)) {
  if not prefers_stillness() {
    start = await Window.next_frame()
    var t = 0.0
    while t < 1.0 {
      show(t * t * (3.0 - 2.0 * t))
      t = ((await Window.next_frame()) - start) / milliseconds
    }
  }

  show(1.0)
}
