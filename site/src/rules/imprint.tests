import ../support/balls { every_recipe }
import ./ball { Ball }
import ./design
import ./marks { Mark, largest, smallest }
import ./seeds { Seed }
import ./width { in_millimeters }

// The longest texts that there could be, such as "500" and "under WW", in ems of Helvetica.
const longest_number = 1.67
const longest_words = 4.73

// Returns how far a mark's type can extend each way, for each strip width in micrometers. A
// narrower strip may have a larger number, so each figure covers all the widths up to its own.
fn type_reaches() -> List<F64> {
  var reaches = List<F64>(), longest = 0.0
  for strip_width in 0..=design.widest {
    printed = Imprint(90, in_millimeters(strip_width))
    longest = max(longest, longest_number * printed.number_size)
    if printed.words_size is some(size) { longest = max(longest, longest_words * size) }
    reaches.push(longest / 2.0)
  }

  reaches
}

// How near to a mark of the largest ball a cut could fall on one of this size, after any rounding.
fn nearest_cut(mark: Mark, diameter: Int) -> F64 {
  in_millimeters(min(mark.before, mark.after) * diameter / largest - 2)
}

test "on every ball, at every size and width, no cut can reach a mark's center line or its type" {
  set_time_limit(300s)
  type_reach = type_reaches()
  for made in every_recipe(each(Seed.all)) {
    ball = Ball(made.solid())
    tightest = ball.opening_widths().min() else panic("a ball has openings")
    unrolled = ball.weave.strips.flat_map(strip => marks.unroll(ball, strip, largest))

    // A ball keeps its shape as it grows, so the same two marks are the worst at every size.
    closest = unrolled.min_by(mark => nearest_cut(mark, largest)) else panic("a ball has marks")
    fullest = unrolled.max_by(mark => Imprint(mark.slant, 1.0).reach / nearest_cut(mark, largest))
      else panic("a ball has marks")
    for diameter in smallest..=largest {
      widest = width.capped(design.widest, [marks.on_ball(tightest, diameter)])
      expect Imprint(fullest.slant, in_millimeters(widest)).reach < nearest_cut(fullest, diameter)
      expect type_reach[widest] < nearest_cut(closest, diameter)
    }
  }
}

test "a 10 mm strip that crosses at 30 degrees covers 20 mm of the center line" {
  (forward, back) = (Imprint(30, 10.0), Imprint(150, 10.0))
  expect forward.reach.is_near(10.0, 1e-9) and forward.lean.is_near(8.66, 0.001)
  expect back.reach.is_near(10.0, 1e-9) and back.lean.is_near(-8.66, 0.001)
}

expect Imprint(90, 6.499).words_size is none and Imprint(90, 6.5).words_size is not none
