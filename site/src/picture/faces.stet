// Paints the solid itself.
import browser
import ../rules/solid { Solid }
import ./camera { Turn }
import ./paint { Pen }

pub fn draw(pen: Pen, shape: Solid, turn: Turn, line_width: F64) {
  points = shape.corners.map(corner => camera.project(turn.rotate(corner)))
  pen.stroke_style = "#f3e4c8"
  pen.line_width = line_width
  for face in shape.faces {
    outline = face.map(corner => points[corner])
    if not camera.faces_eye(outline) { continue }
    light = camera.light_on(turn.rotate(shape.center(face)))
    pen.fill_style = "hsl(26 22% {14.0 + 30.0 * light * light}%)"
    pen.begin_path()
    paint.follow(pen, outline)
    pen.close_path()
    pen.fill()
    pen.stroke()
  }
}
