import vectors { vec3 }
import extra/space
import ../rules/ball { Ball }
import ../rules/seeds { Seed }
import ../support/balls { ball_of, every_recipe }
import ../support/scenes { strip_at }
import ./bands
import ./camera
import ./scene { Appearance, Scene }

test "each label is where the two strips that carry its number are drawn to cross" {
  set_time_limit(120s)
  ball = ball_of(each("prism", "cube-split-fan", "dodecahedron-split"))
  woven = bands.of_ball(ball, 0.85 * (ball.opening_widths().min() else 0.0))
  passes = ball.weave.strips.flat_map(strip => strip)
  for strip in ball.weave.strips {
    chosen = strip[1].crossing
    appearance = Appearance { turn: camera.facing(camera.first_turn(), ball.location(chosen)) }
    shown = of_strip(ball, strip, chosen, appearance, 0.03)
    expect shown.size > 1
    for label in shown {
      for i, pass in passes {
        if pass.crossing != label.number { continue }
        expect strip_at(Scene([woven[i]], appearance), label.point) == ball.way(pass).strip
      }
    }
  }
}

test "on the solid, each label is at the midpoint of its crossing's edge" {
  ball = ball_of(each("prism", "cube-split-fan", "dodecahedron-split"))
  (corners, ends) = (ball.solid.corners, ball.solid.edges().ends)
  for strip in ball.weave.strips {
    turn = camera.facing(camera.first_turn(), ball.location(strip[1].crossing))
    shown = of_strip(ball, strip, strip[1].crossing, Appearance { turn, roundness: 0.0 }, 0.03)
    expect shown.size > 1
    for label in shown {
      (a, b) = ends[ball.weave.edges[label.number - 1]]
      midpoint = camera.project(turn.rotate((corners[a] + corners[b]) / 2.0))
      expect (label.point - midpoint).length() < 1e-9
    }
  }
}

// These labels used to cover each other's digits, and even the chosen one's.
test "on a crowded ball no labels touch, and any crossing's shows when it's chosen" {
  set_time_limit(120s)
  ball = ball_of("prism-trim-trim-trim")
  for chosen in 1..=405 {
    appearance = Appearance { turn: camera.facing(camera.first_turn(), ball.location(chosen)) }
    shown = of_strip(ball, ball.weave.strips[0], chosen, appearance, 0.05)
    expect shown.size > 20 and shown.count(label => label.number == chosen) == 1
    for i, label in shown {
      expect shown[..i].all(other => (other.point - label.point).length() >= 0.1)
    }
  }
}

// The crossings are 36 degrees apart, so the next ones out are 72 degrees from the eye.
test "a great circle with ten crossings shows the nearest three, and none from the far side" {
  ball = ball_of("dodecahedron")
  turn = space.Quat.rotation_between(ball.location(1), vec3(0.0, 0.0, 1.0)) else panic("no turn")
  shown = of_strip(ball, ball.weave.strips[0], 6, Appearance { turn }, 0.05)
  expect shown.map(label => label.number).sorted() == [1, 2, 10]
}

// The claims only promise the chosen label if it faces the eye. The guide turns to a crossing's
// location on the ball, which can be 32 degrees from its edge's midpoint on the solid.
test "on every ball and solid, a crossing that's been turned to faces the eye" {
  set_time_limit(300s)
  for made in every_recipe(each(Seed.all)) {
    ball = Ball(made.solid())
    var turn = camera.first_turn()
    for number in 1..=ball.crossing_count() {
      turn = camera.facing(turn, ball.location(number))
      for roundness in [0.0, 1.0] {
        expect label_for(ball, number, Appearance { turn, roundness }).faces_eye()
      }
    }
  }
}
