import ../support/balls { every_recipe }
import ./ball { Ball }
import ./recipe { Recipe }
import ./seeds { Seed }
import ./sphere { Vector }

test "on a 100 mm sepak ball, the crossings are a tenth of 314.16 mm apart" {
  ball = Ball(Seed.dodecahedron.solid())
  for mark in unroll(ball, ball.weave.strips[0], 100) {
    expect (mark.before, mark.after) == (15_708, 15_708)
    expect mark.slant is 63 | 117 and mark.crossed != 0
  }
}

test "where the gaps are uneven, each lies between the right two marks" {
  ball = Ball(Recipe { seed: :icosahedron, steps: [:trim] }.solid())
  marks = unroll(ball, ball.weave.strips[each(0..10)], 200)
  for i, mark in marks {
    next = marks[(i + 1) % marks.size]
    straight = sphere.distance(ball.location(mark.pass.crossing), ball.location(next.pass.crossing))
    expect (F64(mark.after + next.before) / 100_000.0).is_near(straight, 0.001)
  }
}

test "a mark leans toward the next crossing of the strip that it crosses" {
  ball = Ball(Seed.cube.solid())
  marks = unroll(ball, ball.weave.strips[0], 100)
  for i, mark in marks {
    other = ball.weave.strips[mark.crossed]
    at = other.find_where(pass => pass.crossing == mark.pass.crossing) else panic("they cross")
    here = ball.location(mark.pass.crossing)
    forward = sphere.heading(here, ball.location(marks[(i + 1) % 6].pass.crossing))
    toward = ball.location(other[(at + 1) % 6].crossing)
    leans_forward = toward.dot(forward) * toward.dot(here.cross(forward)) > 0.0
    expect mark.slant == if leans_forward { 71 } else { 109 }
  }
}

// Measures the center line that's drawn, as a tape would, in millimeters on a 300 mm ball.
fn taped(ball: Ball, from: Int, to: Int) -> F64 {
  points = ball.curve(from, to).points(64)
  expect (points[0] - ball.location(from)).length() + (points[64] - ball.location(to)).length()
    < 1e-9
  var total = 0.0
  for i in 0..64 { total += (points[i + 1] - points[i]).length() }

  150.0 * total
}

// A mark, and the direction in which its strip's center line leaves it.
data Visit { strip: Size, mark: Mark, forward: Vector }

test "on every ball, the marks have the distances, slants and partners of the strips that are drawn" {
  set_time_limit(300s)
  for made in every_recipe(each(Seed.all)) {
    ball = Ball(made.solid())
    var visits = Map<Int, List<Visit>>()
    for strip, passes in ball.weave.strips {
      marks = unroll(ball, passes, 300)
      for i, mark in marks {
        next = marks[(i + 1) % marks.size]
        (from, to) = (mark.pass.crossing, next.pass.crossing)
        expect (F64(mark.after + next.before) / 1000.0).is_near(taped(ball, from, to), 0.05)
        forward = sphere.heading(ball.location(from), ball.curve(from, to).at(1e-5))
        visits.get_or_insert(from, []).push(Visit { strip, mark, forward })
      }
    }

    for crossing, pair in visits {
      for i, own in pair {
        other = pair[1 - i]
        expect own.mark.crossed == other.strip

        // Laid on the ball, the printed line runs along the other strip, to half a degree.
        angle = F64(own.mark.slant).to_radians()
        printed =
          own.forward * angle.cos() + ball.location(crossing).cross(own.forward) * angle.sin()
        expect printed.cross(other.forward).length().to_degrees() < 0.51
      }
    }
  }
}

expect on_sphere(10_000, 100) == 0.2 and on_ball(0.2, 100) == 10_000
