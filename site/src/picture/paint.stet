// Paints a scene on a canvas.
import browser
import colors { Color }
import ./camera { Point }
import ./outlines { Outline }
import ./scene { Scene, Swath }

pub type Pen = CanvasRenderingContext2D

// Less light reaches the inside of the ball.
const inside_light = 0.36

// Wipes a square canvas, and returns a pen that measures in radii of the ball from its middle.
// `radius` is a share of the canvas's side.
pub fn start(canvas: HTMLCanvasElement, pixels: Int, radius: F64) -> Pen? {
  if canvas.width != pixels or canvas.height != pixels {
    canvas.width = pixels
    canvas.height = pixels
  }

  pen = try canvas.get_context("2d")
  side = F64(pixels)
  pen.reset_transform()
  pen.clear_rect(0, 0, side, side)
  pen.set_transform(side * radius, 0, 0, side * radius, side / 2.0, side / 2.0)
  pen.line_join = :round
  pen
}

pub fn far_side(pen: Pen, seen: Scene, tints: [Color]) {
  for swath in seen.far_over {
    flat_swath(pen, swath, shade(tints[swath.strip], 0.93 * inside_light))
  }

  edges(pen, seen.far_over)
  for swath in seen.far_under {
    flat_swath(pen, swath, shade(tints[swath.strip], inside_light))
  }

  edges(pen, seen.far_under)
}

pub fn near_side(pen: Pen, seen: Scene, tints: [Color]) {
  for swath in seen.near_under { lit_swath(pen, swath, tints[swath.strip]) }
  edges(pen, seen.near_under)
  shadows(pen, seen.near_over)
  for swath in seen.near_over { lit_swath(pen, swath, tints[swath.strip]) }
  edges(pen, seen.near_over)
}

fn flat_swath(pen: Pen, swath: Swath, color: Str) {
  pen.fill_style = color
  pen.begin_path()
  follow(pen, swath.outline())
  pen.fill()
}

fn lit_swath(pen: Pen, swath: Swath, tint: Color) {
  (from, to) = (swath.slices[0].middle(), swath.slices[swath.slices.size - 1].middle())
  span = max((to - from).length_squared(), 1e-12)
  gradient = pen.create_linear_gradient(from.x, from.y, to.x, to.y)
  for slice in swath.slices {
    share = (slice.middle() - from).dot(to - from) / span
    gradient.add_color_stop(share.clamp(0.0, 1.0), shade(tint, slice.light))
  }

  pen.fill_style = gradient
  trace(pen, outlines.uncovered(swath.outline(), swath.ridges))
  pen.fill()
}

// A line down each side tells apart two strips of one color.
fn edges(pen: Pen, swaths: [Swath]) {
  pen.stroke_style = "rgb(30 16 8 / 0.4)"
  pen.line_width = 0.003
  for swath in swaths {
    pen.begin_path()
    follow_behind(pen, swath.slices.map(slice => slice.left), swath.ridges)
    follow_behind(pen, swath.slices.map(slice => slice.right), swath.ridges)
    pen.stroke()
  }
}

fn follow_behind(pen: Pen, points: [Point], ridges: [Outline]) {
  if ridges.is_empty() { return follow(pen, points) }
  for i in 1..points.size {
    for part in outlines.uncovered([points[i - 1], points[i]], ridges) { follow(pen, part) }
  }
}

// A few faint fringes make a soft shadow, far more cheaply than a blur does.
fn shadows(pen: Pen, swaths: [Swath]) {
  layers = (360 / (swaths.size + 1)).clamp(2, 10)
  pen.global_composite_operation = :source_atop
  pen.fill_style = "rgb(20 8 0 / {0.4 / F64(layers)})"
  for swath in swaths {
    for layer in 1..=layers {
      trace(pen, outlines.uncovered(fringes(swath, 0.26 * F64(layer) / F64(layers)), swath.ridges))
      pen.fill()
    }
  }

  pen.global_composite_operation = :source_over
}

// Returns the outline of a swath that's widened by `reach` of its width where it's highest. Its
// ends are left off, or they'd darken the seams with the next bands.
fn fringes(swath: Swath, reach: F64) -> List<Point> {
  var wider = Swath { strip: swath.strip, slices: swath.slices.filter(slice => slice.height > 0.1) }
  for edit slice in wider.slices {
    across = slice.left - slice.right
    spread = across * (reach * slice.height.sqrt() / max(1.0, 4.0 * across.length()))
    slice.left += spread
    slice.right -= spread
  }

  wider.outline()
}

// Begins a path that follows each of the outlines.
pub fn trace(pen: Pen, parts: [Outline]) {
  pen.begin_path()
  for part in parts { follow(pen, part) }
}

fn follow(pen: Pen, points: [Point]) {
  for i, point in points {
    if i == 0 { pen.move_to(point.x, point.y) } else { pen.line_to(point.x, point.y) }
  }
}

pub fn dimmed(tint: Color) -> Color {
  colors.rgb(lit(tint.red(), 0.6), lit(tint.green(), 0.6), lit(tint.blue(), 0.6))
}

fn shade(tint: Color, light: F64) -> Text {
  "rgb({lit(tint.red(), light)},{lit(tint.green(), light)},{lit(tint.blue(), light)})"
}

fn lit(channel: u8, light: F64) -> u8 { u8((F64(channel) * light).to_int_clamped(0, 255)) }
