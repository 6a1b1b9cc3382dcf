// Paints crossings' numbers on the ball.
import browser
import math { tau }
import ../rules/sphere { Vector }
import ./camera
import ./paint { Pen }

// Nearer the rim than this, the labels would crowd each other.
const least_depth = 0.42

// `seen` is the crossing's place after the ball has been turned, and `size` is the label's radius.
pub fn draw(pen: Pen, number: Int, seen: Vector, size: F64, is_chosen: Bool) {
  if seen.z < least_depth { return }
  point = camera.project(seen)
  (light, dark) = ("#fff8ea", "#241b17")
  pen.save()
  pen.translate(point.x, point.y)

  // Browsers won't set text at a fraction of a pixel, so this works at a radius of 14.
  pen.scale(size / 14.0, size / 14.0)
  pen.fill_style = if is_chosen { light } else { dark }
  pen.stroke_style = dark
  pen.line_width = 2
  pen.begin_path()
  pen.arc(0, 0, 14, 0, tau)
  pen.fill()
  pen.stroke()
  pen.fill_style = if is_chosen { dark } else { light }
  pen.font = "bold 14px sans-serif"
  pen.text_align = :center
  pen.fill_text("{number}", 0, 5)
  pen.restore()
}
