// The outline of a mark on a curved strip.
import ./imprint { Imprint }
import ./marks { Mark }
import ./ribbon { Rib, rib_at }
import ./rolling { Point, Pose, direction }
import ./width { in_millimeters }

// In a tight bend the inner edge can curve away as fast as a mark's side nears it, and the mark
// would run on over its neighbor. So its tip is blunted this far toward the next crossing, unless
// it would reach farther even on a straight strip.
const tip_share = 0.7

// The `outline` is where a straight strip would lie across this one, at the mark's slant.
pub data Patch { mark: Mark, center: Pose, outline: List<Point> }

// Returns as much of the mark as lies on these ribs, which may be none of it. Its `center` may be
// beyond their ends.
pub fn Patch.new(ribs: [Rib], mark: Mark, center: Pose, strip_width: F64) -> Patch {
  middle = min(rib_at(ribs, center.along), ribs.size - 1)
  forward = direction(center.heading - F64(mark.slant).to_radians()).perpendicular()
  front = Side { at: center.at + forward * (strip_width / 2.0), inward: forward * -1.0 }
  back = Side { at: center.at - forward * (strip_width / 2.0), inward: forward }
  straight = Imprint(mark.slant, strip_width).corner_reach()
  earliest = center.along - max(straight, tip_share * in_millimeters(2 * mark.before))
  latest = center.along + max(straight, tip_share * in_millimeters(2 * mark.after))
  var first = middle, last = middle
  while first > 0 and ribs[first].pose.along > earliest and back.keeps(ribs[first]) { first -= 1 }
  while last + 1 < ribs.size and ribs[last].pose.along < latest and front.keeps(ribs[last]) {
    last += 1
  }

  if first == last { return Patch { mark, center, outline: [] } }
  Patch { mark, center, outline: back.clip(front.clip(ribbon.outline(ribs[first..=last]))) }
}

// One side of a straight line.
data Side { at: Point, inward: Point }

fn Side.depth(self, point: Point) -> F64 { (point - @at).dot(@inward) }

fn Side.keeps(self, rib: Rib) -> Bool { @depth(rib.left) > 0.0 or @depth(rib.right) > 0.0 }

fn Side.clip(self, corners: [Point]) -> List<Point> {
  var kept = List<Point>()
  for i, corner in corners {
    next = corners[(i + 1) % corners.size]
    (here, there) = (@depth(corner), @depth(next))
    if here > 0.0 { kept.push(corner) }
    if (here > 0.0) != (there > 0.0) { kept.push(corner.mix(next, here / (here - there))) }
  }

  kept
}
