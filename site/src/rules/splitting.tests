import ../support/balls { ribbon_of }
import ./marks { Mark }
import ./paper { Paper }
import ./ribbon { Frame }
import ./tracing { Pass }

// Splits marks of these lengths for 250 mm of room, and returns the lengths of the runs.
fn run_lengths(millimeters: [Int]) -> List<Int> {
  pass = Pass { crossing: 1, level: :over }
  marks =
    millimeters.map(n => Mark { pass, crossed: 0, slant: 90, before: 500 * n, after: 500 * n })
  split_straight(marks, 250_000).map(run => length(run) / 1000)
}

expect run_lengths([]).is_empty()
expect run_lengths([50; 5]) == [250]
expect run_lengths([50, 50, 50, 50, 51]) == [150, 101]
expect run_lengths([30; 10]) == [150, 150]
expect run_lengths([240, 20, 240]) == [240, 20, 240]

// Tries every way to cut, and returns the fewest runs that fit and the least that the longest can
// be.
fn best_cut(millimeters: [Int]) -> (Int, Int) {
  var best = (millimeters.size + 1, 0)
  for cuts in 0..(1 << (millimeters.size - 1)) {
    var runs: List<Int> = [millimeters[0]]
    for i, next in millimeters[1..] {
      if ((cuts >> i) & 1) == 1 { runs.push(next) } else { runs[runs.size - 1] += next }
    }

    longest = runs.max() else panic("there's a run")
    if longest <= 250 and (runs.size, longest) < best { best = (runs.size, longest) }
  }

  best
}

type MarkLength = Int where 1 <= it <= 240

test "no other cuts would make fewer pieces, or as few with a shorter longest one" (
  drawn: [MarkLength; 9],
) {
  millimeters = drawn.map(n => Int(n))
  for count in 1..=millimeters.size {
    runs = run_lengths(millimeters[..count])
    (fewest, longest) = best_cut(millimeters[..count])
    expect runs.size == fewest and runs.max() == longest
  }
}

// Given where a run from each mark may end, adds one run at a time in every way. Returns how many
// first reach the strip's end, and the least that the squares of their lengths can add up to.
fn best_curved_cut(marks: [Mark], ends: [List<Int>]) -> (Int, Int) {
  var reached = Map<Int, Int>()
  reached[0] = 0
  for count in 1..=marks.size {
    for from, squares in replace(edit reached, Map()) {
      for to in ends[from] {
        total = squares + length(marks[from..to]).pow(2)
        reached[to] = min(total, reached.get(to) else total)
      }
    }

    if reached.get(marks.size) is some(squares) { return (count, squares) }
  }

  panic("a strip can be cut")
}

test "no other cuts would make fewer curved pieces, or as few that are more even" {
  set_time_limit(120s)
  (flat, marks) = ribbon_of(
    each(
      "cube-trim.200.20000",
      "cube-swirl-carve.120.10000",
      "cube-swirl-carve.190.10000",
      "prism-trim.170.8000",
      "tetrahedron-split-fan.300.40000",
      "cube-split-fan.288.40000",
    )
  )

  (paper, across, down) = each(
    (Paper.a5, 190_000, 114_000),
    (Paper.a4, 277_000, 176_000),
    (Paper.letter, 259_400, 181_900),
    (Paper.a3, 400_000, 263_000),
  )
  var ends = List.filled(marks.size, List<Int>())
  for from in 0..marks.size {
    for to in from + 1..=marks.size {
      frame = Frame(flat.piece(from, to))
      is_small = frame.across <= across and frame.down <= down
      if is_small and flat.is_clear(from, to) { ends[from].push(to) }
    }
  }

  runs = split_curved(marks, flat, paper)
  expect best_curved_cut(marks, ends) == (runs.size, runs.sum(run => length(run).pow(2)))
}
