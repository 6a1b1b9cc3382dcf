import vectors { vec2, vec3 }
import extra/space
import ../rules/ball { Ball }
import ../rules/operations { Operation }
import ../rules/recipe { Recipe }
import ../rules/sphere
import ../rules/tracing { Pass }
import ../support/scenes { strip_at }
import ./bands
import ./camera

test "the upper strip hides the lower one, right out to the corners of their crossing" {
  ball = Ball(Recipe { seed: :cube, steps: [each(Operation.all)] }.solid())
  width = 0.85 * (ball.opening_widths().min() else 0.0)
  woven = bands.of_ball(ball, width)
  for crossing in 1..=ball.crossing_count() {
    location = ball.location(crossing)
    turn = space.Quat.rotation_between(location, vec3(0.0, 0.0, 1.0)) else panic("no turn")
    seen = Scene(woven, Appearance { turn })
    pass = Pass { crossing, level: :over }
    (upper, lower) = (ball.way(pass), ball.crossed(pass))
    reach = 0.35 * width / upper.heading.cross(lower.heading).length()
    for along in [-reach, 0.0, reach] {
      for across in [-reach, 0.0, reach] {
        spot = location + upper.heading * along + lower.heading * across
        expect strip_at(seen, camera.project(turn.rotate(spot))) == upper.strip
      }
    }

    expect strip_at(seen, vec2(1.0, 1.0)) is none
  }
}

test "a strip is drawn at its width" {
  for band in bands.of_ball(Ball(Recipe { seed: :cube }.solid()), 0.2) {
    for station in band.stations {
      expect sphere.distance(station.round.left, station.round.right).is_near(0.2, 0.001)
    }
  }
}

test "the near side of the ball follows a drag" {
  turn = camera.rolled(space.Quat.identity(), 0.2, 0.1)
  moved = camera.project(turn.rotate(vec3(0.0, 0.0, 1.0)))
  expect moved.x > moved.y > 0.0
}
