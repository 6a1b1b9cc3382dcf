import ./marks { Mark }
import ./tracing { Pass }

// Splits marks of these lengths for 250 mm of room, and returns the lengths of the runs.
fn run_lengths(millimeters: [Int]) -> List<Int> {
  pass = Pass { crossing: 1, level: :over }
  marks =
    millimeters.map(n => Mark { pass, crossed: 0, slant: 90, before: 500 * n, after: 500 * n })
  split(marks, 250_000).map(run => length(run) / 1000)
}

expect run_lengths([]).is_empty()
expect run_lengths([50; 5]) == [250]
expect run_lengths([50, 50, 50, 50, 51]) == [150, 101]
expect run_lengths([30; 10]) == [150, 150]
expect run_lengths([240, 20, 240]) == [240, 20, 240]
