// Unrolls a strip into the marks that are printed along it.
import ./ball { Ball }
import ./solid
import ./sphere
import ./tracing { Pass }
import ./width { Micrometers, millimeter }

// In millimeters. On a larger ball, three rings would have crossings more than a Letter sheet
// apart.
pub type Diameter = Int where smallest <= it <= largest
pub const smallest = 50
pub const largest = 300

// Half of the distance between two crossings.
pub type Reach = Int where 1 <= it <= max_reach

// The longest reach of any ball is the plain tetrahedron's at the largest size. That's an eighth of
// a great circle, or 117.8 mm, which this rounds up.
pub const max_reach = 120 * millimeter

// One crossing, with the paper from halfway to the last crossing to halfway to the next. Strips are
// only cut at those halfway points. `crossed` is the other strip, and `slant` is its angle in
// degrees, counterclockwise from this one as seen from outside the ball.
pub data Mark { pass: Pass, crossed: Size, slant: Int, before: Reach, after: Reach }

pub fn Mark.length(self) -> Int { @before + @after }

// Turns a distance on the sphere of radius 1 into one on a real ball.
pub fn on_ball(distance: F64, diameter: Diameter) -> Micrometers {
  (distance * F64(diameter * millimeter) / 2.0).round().to_int() else panic("a distance is finite")
}

pub fn on_sphere(length: Micrometers, diameter: Diameter) -> F64 {
  2.0 * F64(length) / F64(diameter * millimeter)
}

pub fn unroll(ball: Ball, strip: [Pass], diameter: Diameter) -> List<Mark> {
  claim result.map(mark => mark.pass) == strip

  // Each two neighbors share the distance between their crossings equally, to a micrometer.
  claim every i, mark in result {
    next = result[(i + 1) % result.size]
    gap = on_ball(ball.curve(mark.pass.crossing, next.pass.crossing).length(), diameter)
    mark.after + next.before == gap and (mark.after - next.before).abs() <= 1
  }

  gaps = solid.sides(strip.map(pass => pass.crossing))
    .map(((from, to)) => on_ball(ball.curve(from, to).length(), diameter))
  var marks = List<Mark>()
  for i, pass in strip {
    (behind, ahead) = (gaps[(i + gaps.size - 1) % gaps.size], gaps[i])
    marks.push(Mark {
      pass,
      crossed: ball.crossed(pass).strip,
      slant: slant(ball, pass),
      before: behind - behind / 2,
      after: ahead / 2,
    })
  }

  marks
}

fn slant(ball: Ball, pass: Pass) -> Int {
  angle =
    sphere.turn(ball.location(pass.crossing), ball.way(pass).heading, ball.crossed(pass).heading)
  angle.to_degrees().floor_mod(180.0).round().to_int() else panic("an angle is finite")
}
