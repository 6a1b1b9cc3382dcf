// Paints crossings' numbers on the ball.
import browser
import math { tau }
import ./numbering { Label }
import ./paint { Pen }

pub fn draw(pen: Pen, label: Label, radius: F64, is_chosen: Bool) {
  (light, dark) = ("#fff8ea", "#241b17")
  pen.save()
  pen.translate(label.point.x, label.point.y)

  // Browsers won't set text at a fraction of a pixel, so this works at an outer radius of 15.
  pen.scale(radius / 15.0, radius / 15.0)
  pen.fill_style = if is_chosen { light } else { dark }
  pen.stroke_style = dark
  pen.line_width = 2
  pen.begin_path()
  pen.arc(0, 0, 14, 0, tau)
  pen.fill()
  pen.stroke()
  pen.fill_style = if is_chosen { dark } else { light }
  pen.font = "bold 14px sans-serif"
  pen.text_align = :center
  pen.fill_text("{label.number}", 0, 5)
  pen.restore()
}
