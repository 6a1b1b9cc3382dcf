// A whole curved strip, lying flat, before it's cut. It may well run over itself.
import vectors { vec2 }
import ./ball { Ball }
import ./marks { Mark }
import ./paper { Paper, StripWidth, tab_length }
import ./rolling { Point, Pose }
import ./width { in_millimeters, millimeter }

// Parts of a piece that are nearer than this, in millimeters, would share a cutting line.
const clearance = 0.2

// A strip has to turn by nearly half a circle, in radians, before it can meet itself.
const turn_to_meet = 3.0

// Ribs that are nearer than this, in millimeters, count as one.
const least_step = 0.01

// A line from edge to edge, square to the center line.
pub data Rib { pose: Pose, left: Point, right: Point }

// `cuts` has the rib before each mark and the one after the last, and `tabs` has the rib where each
// cut's tab would start. The stretch that ends at rib i is clear of itself from `clear_from[i]` on.
pub type Ribbon {
  pub readonly ribs: List<Rib>,
  pub readonly cuts: List<Size>,
  pub readonly tabs: List<Size>,
  clear_from: List<Size>,
  track: List<Pose>,
  // How far along the track each cut is, in micrometers.
  joints: List<Int>,
}

// On a few tiny balls a strip curls so tightly that a full tab would run into the first mark after
// it, wherever the cuts were. Such a strip gets the longest tabs that leave room.
pub fn Ribbon.new(ball: Ball, strip: [Mark], strip_width: StripWidth) -> Ribbon {
  poses = rolling.track(ball, strip)
  for shortfall in 0..tab_length by millimeter {
    ribbon = widen(poses, strip, in_millimeters(strip_width), tab_length - shortfall)
    if every mark in 0..strip.size { ribbon.is_clear(mark, mark + 1) } { return ribbon }
  }

  panic("a strip has room for a short tab")
}

fn widen(poses: [Pose], strip: [Mark], strip_width: F64, tab: Int) -> Ribbon {
  var joints: List<Int> = [0]
  for mark in strip { joints.push(joints[joints.size - 1] + mark.length()) }

  cuts = joints.map(joint => in_millimeters(joint))
  tabs = joints[..strip.size].map(joint => in_millimeters(joint - tab))
  stops = (cuts + tabs).map(along => rolling.pose_at(poses, along))
  var ribs = List<Rib>()
  for pose in (stops + poses).sorted_by(pose => pose.along) {
    if ribs.last() is some(last) and pose.along - last.pose.along < least_step { continue }
    to_right = rolling.direction(pose.heading).perpendicular() * (strip_width / 2.0)
    ribs.push(Rib { pose, left: pose.at - to_right, right: pose.at + to_right })
  }

  Ribbon {
    cuts: cuts.map(along => rib_at(ribs, along)),
    tabs: tabs.map(along => rib_at(ribs, along)),
    clear_from: clear_stretches(ribs, strip_width),
    ribs,
    track: poses,
    joints,
  }
}

// Returns the point that's `offset` micrometers past a cut. It comes from the track, since there
// may be no rib just there.
pub fn Ribbon.pose_past(self, cut: Size, offset: Int) -> Pose {
  rolling.pose_at(@track, in_millimeters(@joints[cut] + offset))
}

pub fn rib_at(ribs: [Rib], along: F64) -> Size {
  ribs.partition_point(rib => along - rib.pose.along >= least_step)
}

fn clear_stretches(ribs: [Rib], strip_width: F64) -> List<Size> {
  var step = 0.0
  for i in 1..ribs.size {
    step = max(step, ribs[i].pose.along - ribs[i - 1].pose.along)
  }

  var starts: List<Size> = [0]
  for end in 1..ribs.size {
    here = ribs[end].pose
    var start = starts[end - 1], other = Int(end - 1)
    while other > start {
      there = ribs[other].pose
      apart = (here.at - there.at).length() - strip_width - clearance - 2.0 * step
      if apart > 0.0 {
        // The strip can't get back here in fewer steps than this.
        other -= 1 + (apart / step).to_int_clamped(0, other)
      } else if (here.heading - there.heading).abs() > turn_to_meet and meet(ribs, end, other) {
        start = other
      } else {
        other -= 1
      }
    }

    starts.push(start)
  }

  starts
}

// Whether the paper just before one rib meets the paper just before another.
fn meet(ribs: [Rib], one: Int, other: Int) -> Bool {
  (a, b) = (outline(ribs[one - 1..=one]), outline(ribs[other - 1..=other]))
  not is_beyond_a_side(a, b) and not is_beyond_a_side(b, a)
}

fn is_beyond_a_side(corners: [Point], others: [Point]) -> Bool {
  any i in 0..corners.size {
    side = corners[(i + 1) % corners.size] - corners[i]
    others.all(point => (point - corners[i]).cross(side) > clearance * side.length())
  }
}

// Goes out along the left edge, and back along the right.
pub fn outline(ribs: [Rib]) -> List<Point> {
  ribs.map(rib => rib.left) + ribs.map(rib => rib.right).reversed()
}

// These are about the piece that has the marks `from..to`, with its tab.
pub fn Ribbon.piece(self, from: Size, to: Size) -> [Rib] { @ribs[@tabs[from]..=@cuts[to]] }

pub fn Ribbon.is_clear(self, from: Size, to: Size) -> Bool { @clear_from[@cuts[to]] <= @tabs[from] }

pub fn Ribbon.fits(self, from: Size, to: Size, paper: Paper) -> Bool {
  // Most pieces that are too large show it in a few of their ribs.
  [1024, 32, 1].all(stride => {
    frame = Frame(@piece(from, to), stride: stride)
    frame.across <= paper.room_across() and frame.down <= paper.room_down()
  })
}

// The box round a piece that lies with the ends of its center line level, and its tab's end on the
// left. `turn` is the cosine and sine of the `angle` that lays it so. Sizes are in micrometers.
pub data Frame { angle: F64, turn: Point, corner: Point, across: Size, down: Size }

pub fn Frame.new(ribs: [Rib], stride: Size = 1) -> Frame {
  last = ribs[ribs.size - 1]
  chord = (last.pose.at - ribs[0].pose.at).normalize() else panic("a piece's ends don't meet")
  turn = vec2(chord.x, -chord.y)
  var low = last.pose.at.rotate(turn), high = low
  for i in 0..ribs.size by stride {
    (left, right) = (ribs[i].left.rotate(turn), ribs[i].right.rotate(turn))
    low = low.min(left).min(right)
    high = high.max(left).max(right)
  }

  Frame {
    angle: turn.y.atan2(turn.x),
    turn,
    corner: low,
    across: rounded_up(high.x - low.x),
    down: rounded_up(high.y - low.y),
  }
}

// These give a point on the ribbon as a point in the box.
pub fn Frame.laid(self, point: Point) -> Point { point.rotate(@turn) - @corner }

pub fn Frame.laid_pose(self, pose: Pose) -> Pose {
  Pose { ..pose, at: @laid(pose.at), heading: pose.heading + @angle }
}

pub fn Frame.laid_rib(self, rib: Rib) -> Rib {
  Rib { pose: @laid_pose(rib.pose), left: @laid(rib.left), right: @laid(rib.right) }
}

fn rounded_up(millimeters: F64) -> Size {
  (millimeters * F64(millimeter)).ceil().to_int() else panic("a size is finite")
}
