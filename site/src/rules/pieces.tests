import ./marks { Mark }
import ./tracing { Pass }

// Splits marks of these lengths for 250 mm of room, and returns the lengths of the runs.
fn run_lengths(millimeters: [Int]) -> List<Int> {
  pass = Pass { crossing: 1, level: :over }
  marks =
    millimeters.map(n => Mark { pass, crossed: 0, slant: 90, before: 500 * n, after: 500 * n })
  split(marks, 250_000).map(run => length(run) / 1000)
}

expect run_lengths([]).is_empty()
expect run_lengths([50; 5]) == [250]
expect run_lengths([50, 50, 50, 50, 51]) == [150, 101]
expect run_lengths([30; 10]) == [150, 150]
expect run_lengths([240, 20, 240]) == [240, 20, 240]

// Tries every way to cut, and returns the fewest runs that fit and the least that the longest can
// be.
fn best_cut(millimeters: [Int]) -> (Int, Int) {
  var best = (millimeters.size + 1, 0)
  for cuts in 0..(1 << (millimeters.size - 1)) {
    var runs: List<Int> = [millimeters[0]]
    for i, next in millimeters[1..] {
      if ((cuts >> i) & 1) == 1 { runs.push(next) } else { runs[runs.size - 1] += next }
    }

    longest = runs.max() else panic("there's a run")
    if longest <= 250 and (runs.size, longest) < best { best = (runs.size, longest) }
  }

  best
}

type MarkLength = Int where 1 <= it <= 240

test "no other cuts would make fewer pieces, or as few with a shorter longest one" (
  drawn: [MarkLength; 9],
) {
  millimeters = drawn.map(n => Int(n))
  for count in 1..=millimeters.size {
    runs = run_lengths(millimeters[..count])
    (fewest, longest) = best_cut(millimeters[..count])
    expect runs.size == fewest and runs.max() == longest
  }
}
