// Paints the solid itself.
import browser
import ../rules/solid { Face, Solid }
import ./camera { Turn }
import ./paint { Pen }
import ./sight { Sight }

pub fn draw(pen: Pen, solid: Solid, seen: Sight, line_width: F64) {
  // Parts are stroked in their own color, so that no hairline shows between them. That's done
  // first, or it would eat into the edges.
  pen.line_width = line_width / 2.0
  for index, face in solid.faces {
    if seen.shows_all_of(index) { continue }
    parts = seen.parts_of(index)
    if parts.is_empty() { continue }
    color = color_of(solid, face, seen.turn)
    pen.fill_style = color
    pen.stroke_style = color
    paint.trace(pen, parts)
    pen.fill()
    pen.stroke()
  }

  pen.stroke_style = "#f3e4c8"
  pen.line_width = line_width
  for index, face in solid.faces {
    if seen.shows_all_of(index) {
      pen.fill_style = color_of(solid, face, seen.turn)
      paint.trace(pen, [face.map(corner => seen.corner(corner))])
      pen.close_path()
      pen.fill()
    } else {
      paint.trace(pen, seen.lines_of(index))
    }

    pen.stroke()
  }
}

fn color_of(solid: Solid, face: Face, turn: Turn) -> Text {
  light = camera.light_on(turn.rotate(solid.center(face)))
  "hsl(26 22% {14.0 + 30.0 * light * light}%)"
}
