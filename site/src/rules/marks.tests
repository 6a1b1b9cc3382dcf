import ./ball { Ball }
import ./recipe { Recipe }
import ./seeds { Seed }
import ./sphere

test "on a 100 mm sepak ball, the crossings are a tenth of 314.16 mm apart" {
  ball = Ball(Seed.dodecahedron.solid())
  for mark in unroll(ball, ball.weave.strips[0], 100) {
    expect (mark.before, mark.after) == (15_708, 15_708)
    expect mark.slant is 63 | 117 and mark.crossed != 0
  }
}

test "where the gaps are uneven, each lies between the right two marks" {
  ball = Ball(Recipe { seed: :icosahedron, steps: [:trim] }.solid())
  marks = unroll(ball, ball.weave.strips[each(0..10)], 200)
  for i, mark in marks {
    next = marks[(i + 1) % marks.size]
    straight = sphere.distance(ball.place(mark.pass.crossing), ball.place(next.pass.crossing))
    expect (F64(mark.after + next.before) / 100_000.0).is_near(straight, 0.001)
  }
}

test "a mark leans toward the next crossing of the strip that it crosses" {
  ball = Ball(Seed.cube.solid())
  marks = unroll(ball, ball.weave.strips[0], 100)
  for i, mark in marks {
    other = ball.weave.strips[mark.crossed]
    at = other.find_where(pass => pass.crossing == mark.pass.crossing) else panic("they cross")
    here = ball.place(mark.pass.crossing)
    forward = sphere.heading(here, ball.place(marks[(i + 1) % 6].pass.crossing))
    toward = ball.place(other[(at + 1) % 6].crossing)
    leans_forward = toward.dot(forward) * toward.dot(here.cross(forward)) > 0.0
    expect mark.slant == if leans_forward { 71 } else { 109 }
  }
}

expect on_sphere(10_000, 100) == 0.2 and on_ball(0.2, 100) == 10_000
