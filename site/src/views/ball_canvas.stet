// Paints the scenery on the stage's canvas, and finds the number that's painted at a point of it.
import browser
import vectors { vec2 }
import ../picture/faces
import ../picture/labels
import ../picture/numbering
import ../picture/paint
import ../state/guide
import ../state/scenery
import ../state/studio
import ../state/viewer

// The ball's radius, as a share of the canvas's side.
pub const radius = 0.45

pub fn draw(canvas: HTMLCanvasElement, pixels: Int, is_guiding: Bool) {
  pen = paint.start(canvas, pixels, radius) else return
  sight = scenery.current_sight()
  (seen, tints) = (scenery.current_scene(is_guiding, sight), scenery.tints(is_guiding))
  paint.far_side(pen, seen, tints)
  if sight is some(in_sight) {
    pen.global_alpha = 1.0 - viewer.appearance.roundness
    faces.draw(pen, studio.woven.solid, in_sight, 0.005)
    pen.global_alpha = 1
  }

  paint.near_side(pen, seen, tints)
  if not is_guiding { return }
  size = label_radius(canvas)
  for label in scenery.current_labels(size, sight) {
    labels.draw(pen, label, size, label.number == guide.crossing)
  }
}

// `across` and `down` are shares of the canvas's side, from its top left.
pub fn number_at(canvas: HTMLCanvasElement, across: F64, down: F64) -> Int? {
  size = label_radius(canvas)
  shown = scenery.current_labels(size, scenery.current_sight())
  numbering.number_at(shown, vec2(across - 0.5, down - 0.5) / radius, size)
}

fn label_radius(canvas: HTMLCanvasElement) -> F64 {
  labels.radius_for(studio.woven.crossing_count(), radius * F64(canvas.client_width))
}
