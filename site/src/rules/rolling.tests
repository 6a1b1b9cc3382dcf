import ../support/balls { SizedBall, every_recipe }
import ../support/plane { angle_between }
import ../support/turning { left_turn }
import ./ball { Ball }
import ./marks { Mark }
import ./seeds { Seed }
import ./width { in_millimeters }

// Returns the track's pose at each crossing, and then at the first again.
fn at_crossings(poses: [Pose], strip: [Mark]) -> List<Pose> {
  var along = Int(strip[0].before), found: List<Pose> = [pose_at(poses, in_millimeters(along))]
  for i, mark in strip {
    along += mark.after + strip[(i + 1) % strip.size].before
    found.push(pose_at(poses, in_millimeters(along)))
  }

  found
}

fn crossings_of(code: Str, strip: Size) -> List<Pose> {
  sized = SizedBall(code)
  unrolled = sized.unrolled(strip)
  at_crossings(track(sized.ball, unrolled), unrolled)
}

test "a trimmed cube's strip turns right twice, goes straight on, and turns left twice" {
  centers = crossings_of("cube-trim.120", 0).map(pose => pose.at)
  right_turns = List.filled_by(5, i => {
    (arriving, leaving) = (centers[i + 1] - centers[i], centers[i + 2] - centers[i + 1])
    angle_between(arriving, leaving).to_degrees().round()
  })

  expect right_turns == [51.0, 51.0, 0.0, -51.0, -51.0]
  expect (centers[6] - centers[0]).length().to_fixed(1) == "135.0"
}

test "a carved cube's strips are arcs, and B and F turn right" {
  right_turns = List.filled_by(6, strip => {
    poses = crossings_of("cube-carve.120", strip)
    (poses[8].heading - poses[0].heading).to_degrees().to_fixed(1)
  })

  expect right_turns.join(" ") == "-128.7 128.7 -128.7 -128.7 -128.7 128.7"
}

test "a great circle leaves a straight track" {
  poses = crossings_of("dodecahedron.130", each(0..6))
  expect (poses[10].at - poses[0].at).length().to_fixed(1) == "408.4"
  expect poses.all(pose => pose.at.y.abs() < 1e-6)
}

test "on every ball, the track has the strip's length and turn from each crossing to the next" {
  set_time_limit(300s)
  for made in every_recipe(each(Seed.all)) {
    ball = Ball(made.solid())
    for passes in ball.weave.strips {
      unrolled = marks.unroll(ball, passes, 300)
      poses = track(ball, unrolled)
      found = at_crossings(poses, unrolled)
      var at = poses.size - 1 - steps * passes.size
      for i, pass in passes {
        next = passes[(i + 1) % passes.size]
        expect (poses[at].at - found[i].at).length() < 1e-6
        var taped = 0.0
        for step in at..at + steps { taped += (poses[step + 1].at - poses[step].at).length() }

        expect taped.is_near(150.0 * ball.curve(pass.crossing, next.crossing).length(), 0.001)
        turn = (found[i].heading - found[i + 1].heading).to_degrees()
        expect turn.is_near(left_turn(ball, pass, next), 0.1)
        at += steps
      }
    }
  }
}
