// Finds how far a strip turns without rolling the ball, which is how the code finds it.
import ../rules/ball { Ball }
import ../rules/sphere
import ../rules/tracing { Pass }

// How far a strip turns left between two crossings, in degrees. By Gauss and Bonnet, it's the
// angles that the strip makes with the direct route, less the area between them.
pub fn left_turn(ball: Ball, from: Pass, to: Pass) -> F64 {
  (start, end) = (ball.location(from.crossing), ball.location(to.crossing))
  points = ball.curve(from.crossing, to.crossing).points(12)
  var turn = sphere.turn(start, ball.way(from).heading, sphere.heading(start, end))
    + sphere.turn(end, sphere.heading(end, start) * -1.0, ball.way(to).heading)
  for i in 1..12 {
    (a, b) = (points[i], points[i + 1])
    turn -= 2.0 * start.dot(a.cross(b)).atan2(1.0 + start.dot(a) + a.dot(b) + b.dot(start))
  }

  turn.to_degrees()
}
