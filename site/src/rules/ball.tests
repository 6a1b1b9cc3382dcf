import math { tau }
import ../support/balls { every_recipe }
import ./recipe { Recipe }
import ./seeds { Seed }
import ./solid { sides }
import ./sphere
import ./width

test "a dodecahedron's strips are great circles, with ten even stretches" {
  ball = Ball(Seed.dodecahedron.solid())
  expect ball.sharpest_bend() < 1e-6
  for strip in ball.weave.strips {
    for (from, to) in sides(strip.map(pass => pass.crossing)) {
      expect ball.curve(from, to).length().is_near(tau / 10.0, 1e-6)
    }
  }
}

test "three rings leave eight octants, each of which holds a circle of 70.5 degrees" {
  widths = Ball(Seed.tetrahedron.solid()).opening_widths()
  expect widths.size == 8
  expect widths.all(opening => opening.to_degrees().is_near(70.53, 0.05))
}

test "every crossing starts at the midpoint of its own edge, and settles near it" {
  solid = Recipe { seed: :prism, steps: [:trim] }.solid()
  ball = Ball(solid)
  for index, edge in ball.weave.edges {
    (a, b) = solid.edges().ends[edge]
    midpoint = (solid.corners[a] + solid.corners[b]) / 2.0
    expect (ball.midpoint(index + 1) - midpoint).length() < 1e-9
    expect sphere.distance(ball.location(index + 1), midpoint) < 0.2
  }
}

// Finds the width of an opening in a different way, by walking away from its nearest wall. It stops
// early if the opening is wider than `enough`.
fn searched_width(ball: Ball, ring: [Int], enough: F64) -> F64 {
  walls = sides(ring).flat_map(((from, to)) => ball.curve(from, to).points(24))
  var spot = sphere.middle(ring.map(crossing => ball.location(crossing))), best = 0.0
  for round in 0..150 {
    wall = walls.max_by(point => point.dot(spot)) else panic("an opening has walls")
    best = max(best, sphere.distance(spot, wall))
    if 2.0 * best > enough { break }
    spot = sphere.unit(spot + (spot - wall) / F64(round + 3))
  }

  2.0 * best
}

test "on every ball, the widest strips leave daylight in each opening, but not much in the tightest" {
  set_time_limit(300s)
  for made in every_recipe(each(Seed.all)) {
    ball = Ball(made.solid())
    widest = (ball.opening_widths().min() else 0.0) * F64(width.fill_percent) / 100.0
    expect ball.openings.all(ring => searched_width(ball, ring, widest / 0.9) > widest / 0.9)
    expect ball.openings.any(ring => searched_width(ball, ring, widest / 0.8) < widest / 0.8)
  }
}

// The cap only measures each side of an opening against the two beside it, so it would miss a
// waist.
test "on every ball, the widest strips don't touch across an opening" {
  set_time_limit(300s)
  for made in every_recipe(each(Seed.all)) {
    ball = Ball(made.solid())
    tightest = ball.opening_widths().min() else panic("a ball has openings")
    nearness = tightest.cos()
    for ring in ball.openings {
      walls = sides(ring).map(((from, to)) => ball.curve(from, to).points(12))
      for i, wall in walls {
        for apart in 2..=walls.size / 2 {
          facing = walls[(i + apart) % walls.size]
          expect wall.all(point => facing.all(other => point.dot(other) < nearness))
        }
      }
    }
  }
}
