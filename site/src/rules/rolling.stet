// Rolls the ball over the paper along a strip, and follows the track that it leaves.
// As on a sheet, lengths are in millimeters, y runs down and angles run clockwise.
import vectors { vec2 }
import ./ball { Ball }
import ./curve { Curve }
import ./marks { Mark }
import ./paper { tab_length }
import ./sphere
import ./width { in_millimeters }

pub type Point = vectors.Vec2<F64>

// The track has this many straight steps from each crossing to the next.
const steps = 32

// A point of the track, which is `along` it from the strip's first cut. The heading is in radians,
// and goes on growing as the track winds round.
pub data Pose { along: F64, at: Point, heading: F64 }

pub fn direction(heading: F64) -> Point { vec2(heading.cos(), heading.sin()) }

// The track begins at a crossing that's early enough for the first tab, and ends where the strip
// comes back to its first crossing.
pub fn track(ball: Ball, strip: [Mark]) -> List<Pose> {
  var first = 0, start = Int(strip[0].before)
  while start > -tab_length {
    first -= 1
    start -= gap_after(strip, first)
  }

  var poses: List<Pose> = [Pose { along: in_millimeters(start), at: vec2(0.0, 0.0), heading: 0.0 }]
  for i in first..strip.size {
    stretch = ball.curve(round_loop(strip, i).pass.crossing, round_loop(strip, i + 1).pass.crossing)
    roll(edit poses, stretch, in_millimeters(gap_after(strip, i)))
  }

  poses
}

fn round_loop(strip: [Mark], index: Int) -> Mark { strip[index.floor_mod(strip.size)] }

fn gap_after(strip: [Mark], index: Int) -> Int {
  round_loop(strip, index).after + round_loop(strip, index + 1).before
}

// A ball that doesn't spin rolls each great circle onto a straight line, and keeps each angle.
fn roll(edit poses: List<Pose>, stretch: Curve, length: F64) {
  points = stretch.points(steps)
  lefts = List.filled_by(steps + 1, i => stretch.left(F64(i) / F64(steps)))
  arcs = List.filled_by(steps, i => sphere.distance(points[i], points[i + 1]))
  scale = length / arcs.sum()
  for i, arc in arcs {
    Pose { along, at, heading } = poses[poses.size - 1]
    left_of_step = points[i].cross(points[i + 1])
    step_heading = heading - sphere.turn(points[i], lefts[i], left_of_step)
    poses.push(Pose {
      along: along + arc * scale,
      at: at + direction(step_heading) * (arc * scale),
      heading: step_heading - sphere.turn(points[i + 1], left_of_step, lefts[i + 1]),
    })
  }
}

pub fn pose_at(poses: [Pose], along: F64) -> Pose {
  next = poses[1..poses.size - 1].partition_point(pose => pose.along < along) + 1
  (from, to) = (poses[next - 1], poses[next])
  share = (along - from.along) / (to.along - from.along)
  heading = from.heading + (to.heading - from.heading) * share
  Pose { along, at: from.at.mix(to.at, share), heading }
}
