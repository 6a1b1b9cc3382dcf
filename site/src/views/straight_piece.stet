// Draws a straight piece, in millimeters from the top left of its tab.
import ../rules/imprint { Imprint }
import ../rules/marks { Mark }
import ../rules/paper
import ../rules/pieces { Piece }
import ../rules/width { in_millimeters }
import ./piece_parts { Lettering, is_deep, name_size, tint_of }

const tab_length = in_millimeters(paper.tab_length)

pub view StraightPiece(piece: Piece, height: F64) {
  tint = tint_of(piece)
  length = in_millimeters(piece.length())
  positions = piece.positions()

  <text
    class="name"
    x={tab_length / 2.0}
    y={height / 2.0}
    dy="0.35em"
    font-size={name_size(height)}
  >
    {piece.name()}
  </text>

  // An inner svg clips the slanted marks at the ends of the piece.
  <svg x={tab_length} width={length} height={height} class.deep={is_deep(tint)}>
    <rect class="body" width={length} height={height} fill={tint}/>
    <Overhang mark={piece.previous} joint={0} offset={-piece.previous.after} height={height}/>
    <Overhang mark={piece.next} joint={piece.length()} offset={piece.next.before} height={height}/>
    for i, mark in piece.marks key i {
      <g class="mark" transform="translate({in_millimeters(positions[i])} {height / 2.0})">
        <MarkOutline mark={mark} height={height}/>
        <Lettering mark={mark} height={height}/>
      </g>
    }
  </svg>
  <line class="join" x1={tab_length} x2={tab_length} y2={height}/>
  <rect class="cut" width={tab_length + length} height={height} fill="none"/>
}

// The corner that reaches onto this piece from a mark that's `offset` beyond one of its joints.
view Overhang(mark: Mark, joint: Int, offset: Int, height: F64) {
  if Imprint(mark.slant, height).corner_reach() > in_millimeters(offset.abs()) {
    <g transform="translate({in_millimeters(joint + offset)} {height / 2.0})">
      <MarkOutline mark={mark} height={height}/>
    </g>
  }
}

// Outlines where the other strip lies across this one.
view MarkOutline(mark: Mark, height: F64) {
  Imprint { reach, lean, .. } = Imprint(mark.slant, height)
  half = height / 2.0

  <polygon
    class="goes-{mark.pass.level.name}"
    points="{lean - reach},{-half} {lean + reach},{-half} {reach - lean},{half} {-reach - lean},{half}"
  />
}
