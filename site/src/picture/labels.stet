// Paints crossings' numbers on the ball.
import browser
import math { tau }
import ./numbering { Label }
import ./paint { Pen }

// These are in pixels, where a label has room. Its radius includes its rim.
const full_radius = 15.0
const rim_width = 2.0

// When n crossings share the sphere's area of 4 pi, they're some 3.5 / sqrt(n) apart. A radius of
// this over sqrt(n) is two fifths of that, which leaves a gap between two neighbors' labels.
const crowded_radius = 1.4

// Returns a label's radius in radii of the ball, given the ball's own in pixels.
pub fn radius_for(crossing_count: Size, ball_radius: F64) -> F64 {
  min(full_radius / ball_radius, crowded_radius / F64(crossing_count).sqrt())
}

pub fn draw(pen: Pen, label: Label, radius: F64, is_chosen: Bool) {
  (light, dark) = ("#fff8ea", "#241b17")
  pen.save()
  pen.translate(label.point.x, label.point.y)

  // Browsers won't set text at a fraction of a pixel, so this draws at full size and scales that.
  pen.scale(radius / full_radius, radius / full_radius)
  pen.fill_style = if is_chosen { light } else { dark }
  pen.stroke_style = dark
  pen.line_width = rim_width
  pen.begin_path()
  pen.arc(0, 0, full_radius - rim_width / 2.0, 0, tau)
  pen.fill()
  pen.stroke()
  pen.fill_style = if is_chosen { dark } else { light }
  pen.font = "bold 14px sans-serif"
  pen.text_align = :center
  pen.fill_text("{label.number}", 0, 5)
  pen.restore()
}
