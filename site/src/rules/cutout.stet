// Turns each curved piece into the outlines that are printed for it.
import ./ball { Ball }
import ./marks { Diameter }
import ./paper { StripWidth }
import ./patch { Patch }
import ./pieces { Piece }
import ./ribbon { Frame, Rib, Ribbon }
import ./rolling { Point, Pose }
import ./width { in_millimeters }

// A piece that lies level, in a box of `across` by `down` micrometers. Its points are in
// millimeters from that box's top left. `edge` is the line to cut along, and `body` is what's left
// of that without the tab. `overhangs` are the corners of marks from across its joints.
pub data Cutout {
  piece: Piece,
  across: Size,
  down: Size,
  edge: List<Point>,
  body: List<Point>,
  tab_middle: Pose,
  joint: Rib,
  patches: List<Patch>,
  overhangs: List<Patch>,
}

pub fn draw(ball: Ball, cut: [Piece], diameter: Diameter, strip_width: StripWidth) -> List<Cutout> {
  claim result.map(drawn => drawn.piece) == cut

  ribbons =
    ball.weave.strips.map(strip => Ribbon(ball, marks.unroll(ball, strip, diameter), strip_width))
  cut.map(piece => {
    from = ball.weave.strips[piece.strip].find(piece.marks[0].pass)
      else panic("a piece is part of its strip")
    draw_piece(piece, ribbons[piece.strip], from, in_millimeters(strip_width))
  })
}

// The piece starts at mark `from` of its strip.
fn draw_piece(piece: Piece, flat: Ribbon, from: Size, strip_width: F64) -> Cutout {
  claim result.piece == piece

  to = from + piece.marks.size
  frame = Frame(flat.piece(from, to))
  ribs = flat.piece(from, to).map(rib => frame.laid_rib(rib))
  body = ribs[flat.cuts[from] - flat.tabs[from]..]

  // A mark is only given the piece's own ribs, so it ends at the cuts.
  var patches = List<Patch>()
  for i, position in piece.positions() {
    center = frame.laid_pose(flat.pose_past(from, position))
    patches.push(Patch(body, piece.marks[i], center, strip_width))
  }

  behind = frame.laid_pose(flat.pose_past(from, -piece.previous.after))
  ahead = frame.laid_pose(flat.pose_past(to, piece.next.before))
  overhangs = [
    Patch(body, piece.previous, behind, strip_width),
    Patch(body, piece.next, ahead, strip_width),
  ]
  Cutout {
    piece,
    across: frame.across,
    down: frame.down,
    edge: ribbon.outline(ribs),
    body: ribbon.outline(body),
    tab_middle: rolling.pose_at(
      ribs.map(rib => rib.pose),
      (ribs[0].pose.along + body[0].pose.along) / 2.0,
    ),
    joint: body[0],
    patches,
    overhangs: overhangs.filter(corner => not corner.outline.is_empty()),
  }
}
