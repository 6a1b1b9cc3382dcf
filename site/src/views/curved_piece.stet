// Draws a curved piece, in millimeters from the top left of its box.
import ../rules/cutout { Cutout }
import ../rules/patch { Patch }
import ../rules/rolling { Point, Pose }
import ./piece_parts { Lettering, is_deep, name_size, tint_of }

pub view CurvedPiece(drawn: Cutout, height: F64) {
  tint = tint_of(drawn.piece)
  (left, right) = (drawn.joint.left, drawn.joint.right)

  <text
    class="name"
    transform={placing(drawn.tab_middle)}
    dy="0.35em"
    font-size={name_size(height)}
  >
    {drawn.piece.name()}
  </text>
  <g class.deep={is_deep(tint)}>
    <polygon class="body" points={listed(drawn.body)} fill={tint}/>
    for i, corner in drawn.overhangs key i { <MarkOutline shown={corner}/> }
    for i, shown in drawn.patches key i {
      <g class="mark">
        <MarkOutline shown={shown}/>
        <g transform={placing(shown.center)}><Lettering mark={shown.mark} height={height}/></g>
      </g>
    }
  </g>
  <line class="join" x1={left.x} y1={left.y} x2={right.x} y2={right.y}/>
  <polygon class="cut" points={listed(drawn.edge)} fill="none"/>
}

view MarkOutline(shown: Patch) {
  <polygon class="goes-{shown.mark.pass.level.name}" points={listed(shown.outline)}/>
}

fn placing(pose: Pose) -> Text {
  "translate({pose.at.x.to_fixed(3)} {pose.at.y.to_fixed(3)}) rotate({pose.heading.to_degrees().to_fixed(2)})"
}

fn listed(points: [Point]) -> Text {
  points.map(point => "{point.x.to_fixed(3)},{point.y.to_fixed(3)}").join(" ")
}
