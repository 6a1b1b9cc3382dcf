// Turns each curved piece into the shapes that are printed for it.
import ./ball { Ball }
import ./marks { Diameter }
import ./paper { StripWidth }
import ./patch { Patch }
import ./pattern { Piece }
import ./ribbon { Frame, Rib, Ribbon }
import ./rolling { Point, Pose }
import ./width { in_millimeters }

// A piece that lies level, in a box of `across` by `down` micrometers. Its points are in
// millimeters from that box's top left. `edge` is the line to cut along, and `body` is what's left
// of that without the tab. `overhangs` are the corners of marks from across its joints.
pub data Cutout {
  piece: Piece,
  across: Size,
  down: Size,
  edge: List<Point>,
  body: List<Point>,
  tab_middle: Pose,
  joint: Rib,
  patches: List<Patch>,
  overhangs: List<Patch>,
}

pub fn draw(ball: Ball, cut: [Piece], diameter: Diameter, strip_width: StripWidth) -> List<Cutout> {
  claim result.map(drawn => drawn.piece) == cut

  ribbons =
    ball.weave.strips.map(strip => Ribbon(ball, marks.unroll(ball, strip, diameter), strip_width))
  cut.map(piece => {
    from = ball.weave.strips[piece.strip].find(piece.marks[0].pass)
      else panic("a piece is part of its strip")
    draw_piece(piece, ribbons[piece.strip], from, in_millimeters(strip_width))
  })
}

// The piece starts at mark `from` of its strip.
fn draw_piece(piece: Piece, flat: Ribbon, from: Size, strip_width: F64) -> Cutout {
  claim result.piece == piece

  to = from + piece.marks.size
  frame = Frame(flat.piece(from, to))
  ribs = flat.piece(from, to).map(rib => frame.laid_rib(rib))
  body = ribs[flat.cuts[from] - flat.tabs[from]..]
  (start, end) = (body[0].pose, body[body.size - 1].pose)

  previous =
    Patch(flat.ribs, piece.previous, flat.pose_past(from, -piece.previous.after), strip_width)
  next = Patch(flat.ribs, piece.next, flat.pose_past(to, piece.next.before), strip_width)
  var patches = List<Patch>()
  for i, position in piece.positions() {
    whole = Patch(flat.ribs, piece.marks[i], flat.pose_past(from, position), strip_width)
    patches.push(laid(whole, frame))
  }

  patches[0] = patches[0].after(start)
  patches[patches.size - 1] = patches[patches.size - 1].before(end)
  overhangs = [laid(previous, frame).after(start), laid(next, frame).before(end)]
  Cutout {
    piece,
    across: frame.across,
    down: frame.down,
    edge: ribbon.outline(ribs),
    body: ribbon.outline(body),
    tab_middle: rolling.pose_at(
      ribs.map(rib => rib.pose),
      (ribs[0].pose.along + start.along) / 2.0,
    ),
    joint: body[0],
    patches,
    overhangs: overhangs.filter(corner => not corner.outline.is_empty()),
  }
}

fn laid(whole: Patch, frame: Frame) -> Patch {
  outline = whole.outline.map(point => frame.laid(point))
  Patch { mark: whole.mark, center: frame.laid_pose(whole.center), outline }
}
