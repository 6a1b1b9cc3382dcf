import ../support/balls { SizedBall, every_recipe }
import ./ball { Ball }
import ./paper { Paper }
import ./seeds { Seed }
import ./width

test "a 100 mm sepak ball is cut into twelve halves of a great circle" {
  cut = SizedBall("dodecahedron.100").cut(:a4, :straight)
  expect cut.map(piece => piece.name()).join(" ") == "A1 A2 B1 B2 C1 C2 D1 D2 E1 E2 F1 F2"
  expect cut.all(piece => piece.length() == 157_080)
  expect cut[0].positions() == [15_708, 47_124, 78_540, 109_956, 141_372]
}

test "every ball can be cut at the smallest and the largest size, and its strips have a width" {
  set_time_limit(300s)
  for made in every_recipe(each(Seed.all)) {
    ball = Ball(made.solid())
    expect width.cap(openings(ball, 50)) > 0
    counts = [50, 300].map(diameter => cut_ball(ball, diameter, :letter, :straight, 3000).size)
    expect counts[0] <= counts[1]
  }
}

// A ring has four marks, and a quarter of 229 mm times pi is the last to come under 180 mm.
test "only the plain tetrahedron, from 230 mm, has marks too long for A5" {
  set_time_limit(300s)
  for made in every_recipe(each(Seed.all)) {
    is_plain_tetrahedron = made.seed == :tetrahedron and made.steps.is_empty()
    expect can_cut(Ball(made.solid()), 300, :a5) != is_plain_tetrahedron
  }

  rings = Ball(Seed.tetrahedron.solid())
  for diameter in 50..=300 { expect can_cut(rings, diameter, :a5) == (diameter <= 229) }
  expect cut_ball(rings, 229, :a5, :straight, 3000).map(piece => piece.length()) == [179_856; 12]
}

// Returns how many marks each curved piece has.
fn curved_sizes(code: Str, paper: Paper) -> List<Int> {
  SizedBall(code).cut(paper, :curved).map(piece => Int(piece.marks.size))
}

test "a curved strip is cut where it's too large for the paper, or would cross itself" {
  expect curved_sizes("cube-trim.120.10000", :a4) == [9; 8]
  expect curved_sizes("cube-carve.120.10000", :a3) == [8; 6]
  expect curved_sizes("cube-carve.120.10000", :a4) == [4; 12]
  expect curved_sizes("dodecahedron.130.20800", :a4) == [5; 12]
  expect curved_sizes("tetrahedron.300.40000", :letter) == [1; 12]
  expect curved_sizes("cube-swirl-carve.120.10000", :a3).size == 18
  expect curved_sizes("dodecahedron-trim-split.120.10000", :a4).size == 180
}
