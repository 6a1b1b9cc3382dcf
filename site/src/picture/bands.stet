// Gives the strips a width, and lifts and dips them at the crossings, ready to be drawn.
import math { pi }
import vectors { vec3 }
import ../rules/ball { Ball }
import ../rules/curve { Curve }
import ../rules/solid
import ../rules/sphere { Vector }
import ../rules/tracing { Level, Pass }

// A line across a strip.
pub data Rung { left: Vector, right: Vector, normal: Vector }

// One stop along a strip, both on the solid's flat faces and on the round ball. `height` runs
// from -1 under a crossing to 1 over one, and `along` from 0 to 1 round the strip.
pub data Station { flat: Rung, round: Rung, height: F64, along: F64 = 0.0 }

// The part of a strip that goes through one crossing. Drawing all the lower bands and then all the
// upper ones weaves them. On the solid it comes from the first of its `edges`, folds over the
// second at its middle station, and heads for the third.
pub data Band { strip: Size, level: Level, stations: List<Station>, edges: (Int, Int, Int) }

pub fn Rung.mix(self, other: Rung, share: F64) -> Rung {
  Rung {
    left: @left.mix(other.left, share),
    right: @right.mix(other.right, share),
    normal: @normal.mix(other.normal, share),
  }
}

fn Rung.flipped(self) -> Rung { Rung { left: @right, right: @left, normal: @normal } }

// Neighboring bands overlap by this distance, so that no hairline shows between them.
const overlap = 0.005

data Loom { half_width: F64, lift: F64, steps: Size, face_normals: Map<(Int, Int), Vector> }

// `width` is on the sphere of radius 1.
pub fn of_ball(ball: Ball, width: F64) -> List<Band> {
  fineness = F64(ball.crossing_count()).sqrt()
  loom = Loom {
    half_width: width / 2.0,
    lift: min(0.02, 0.08 / fineness),
    steps: (50.0 / fineness).to_int_clamped(3, 12),
    face_normals: face_normals(ball),
  }

  var bands = List<Band>()
  for index, strip in ball.weave.strips {
    for i, (before, here, after) in solid.bends(strip.map(pass => pass.crossing)) {
      var stations = loom.through(ball, before, strip[i], after)
      for step, edit station in stations {
        station.along = (F64(i) + F64(step) / F64(2 * loom.steps)) / F64(strip.size)
      }

      edges = (ball.edge(before), ball.edge(here), ball.edge(after))
      bands.push(Band { strip: index, level: strip[i].level, stations, edges })
    }
  }

  bands
}

fn Loom.through(self, ball: Ball, before: Int, pass: Pass, after: Int) -> List<Station> {
  behind = @outward(ball, pass, before).map(station => Station {
    ..station,
    flat: station.flat.flipped(),
    round: station.round.flipped(),
  })

  var ahead = @outward(ball, pass, after)

  // On the solid, the strip folds over an edge here.
  ahead[0].flat = ahead[0].flat.mix(behind[0].flat, 0.5)
  behind[1..].reversed() + ahead
}

// Each edge of a band ends where no other strip covers it, so a band's end is often slanted.
fn Loom.outward(self, ball: Ball, pass: Pass, to: Int) -> List<Station> {
  from = pass.crossing
  curve = ball.curve(from, to)
  extra = overlap / sphere.distance(ball.location(from), ball.location(to))
  left_end = ball.clearance(from, to).touch + extra
  right_end = 1.0 - ball.clearance(to, from).touch + extra
  sign = if pass.level == :over { 1.0 } else { -1.0 }
  List.filled_by(@steps + 1, step => {
    share = F64(step) / F64(@steps)
    (left, right) = (share * left_end, share * right_end)
    t = (left + right) / 2.0
    tilt = curve.left(t).cross(curve.at(t)) * (0.2 * sign * (pi * t).sin())
    round = Rung {
      left: @edge(curve, left, @half_width, sign),
      right: @edge(curve, right, -@half_width, sign),
      normal: sphere.unit(curve.at(t) + tilt),
    }

    Station { flat: @flat_rung(ball, from, to, t), round, height: sign * (pi * t).cos() }
  })
}

// Returns a point that's `offset` to the left of the curve, and lifted or dipped.
fn Loom.edge(self, curve: Curve, t: F64, offset: F64, sign: F64) -> Vector {
  on_sphere = curve.at(t) * offset.cos() + curve.left(t) * offset.sin()
  on_sphere * (1.0 + sign * @lift * (pi * t).cos())
}

// On the solid the strips are narrow, so that its faces and edges show.
fn Loom.flat_rung(self, ball: Ball, from: Int, to: Int, t: F64) -> Rung {
  (start, end, normal) = (ball.midpoint(from), ball.midpoint(to), @face_normals[(from, to)])
  side = sphere.unit(normal.cross(end - start)) * min(0.03, 0.4 * @half_width)
  Rung { left: start.mix(end, t) + side, right: start.mix(end, t) - side, normal }
}

// Returns the normal of the face that lies between each two neighboring crossings.
fn face_normals(ball: Ball) -> Map<(Int, Int), Vector> {
  var normals = Map<(Int, Int), Vector>()
  for ring in ball.openings[..ball.solid.faces.size] {
    var area = vec3(0.0, 0.0, 0.0)
    for (a, b) in solid.sides(ring) { area += ball.midpoint(a).cross(ball.midpoint(b)) }

    for (a, b) in solid.sides(ring) {
      normals[(a, b)] = sphere.unit(area)
      normals[(b, a)] = sphere.unit(area)
    }
  }

  normals
}
