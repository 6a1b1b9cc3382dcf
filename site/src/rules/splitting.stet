// Splits a strip that's too long for the paper, or that curls into itself.
import ./marks { Mark }
import ./paper { Paper }
import ./pieces { length, paper_for }
import ./ribbon { Ribbon }
import ./width { Micrometers, millimeter }

// Returns as few runs as will fit in `room`. The longest is as short as it can be, to a millimeter,
// which usually evens them out, though the last may still be much shorter.
pub fn split_straight(marks: [Mark], room: Micrometers) -> List<List<Mark>> {
  proved require every mark in marks { mark.before + mark.after <= room }
  claim result.flat_map(run => run) == marks
  claim every run in result { not run.is_empty() and paper_for(run) <= room }
  claim if paper_for(marks) <= room { result.size <= 1 }

  if marks.is_empty() { return [] }
  if length(marks) <= room { return [marks] }
  fewest = fill(marks, room)
  for limit in length(marks) / fewest.size..room by millimeter {
    runs = fill(marks, limit)
    if runs.size == fewest.size { return runs }
  }

  fewest
}

spec fn is_within(used: Int, limit: Int, marks: [Mark]) -> Bool {
  used <= max(limit, 0) or any mark in marks { used == mark.before + mark.after }
}

// Makes each run as long as `limit` allows, though it always has at least one mark.
fn fill(marks: [Mark], limit: Int) -> List<List<Mark>> {
  claim result.flat_map(run => run) == marks
  claim every run in result {
    not run.is_empty() and is_within(paper_for(run), limit, marks)
  }

  var runs = List<List<Mark>>(), last = List<Mark>(), used = 0
  for at, mark in marks {
    invariant runs.flat_map(run => run) + last == marks[..at]
    invariant used == paper_for(last) and is_within(used, limit, marks)

    if not last.is_empty() and used + mark.length() > limit {
      runs.push(replace(edit last, []))
      used = 0
    }

    last.push(mark)
    used += mark.length()
  }

  if not last.is_empty() { runs.push(last) }
  runs
}

// A way to cut the first marks of a strip, whose last run starts at mark `from`. For a given number
// of runs, the sum of their lengths' squares is least when they're most even.
data Plan { from: Size, run_count: Int, squares: Int }

// Returns as few runs as will each lie clear of itself and fit the sheet, as even as they can be.
pub fn split_curved(marks: [Mark], flat: Ribbon, paper: Paper) -> List<List<Mark>> {
  claim result.flat_map(run => run) == marks
  claim every run in result { not run.is_empty() }

  // A longer run can fit where a shorter one doesn't, since it lies at another angle. So filling
  // each run in turn wouldn't do.
  var best: List<Plan> = [Plan { from: 0, run_count: 0, squares: 0 }]
  for to in 1..=marks.size {
    invariant best.size == to and every i in 1..best.size { best[i].from < i }

    var plans = List<Plan>(), used = 0
    for from in reverse 0..to {
      invariant every plan in plans { plan.from < to }

      if not flat.is_clear(from, to) { break }
      used += marks[from].length()
      Plan { run_count, squares, .. } = best[from]
      plans.push(Plan { from, run_count: run_count + 1, squares: squares + used * used })
    }

    plans.sort_by(plan => (plan.run_count, plan.squares))
    plan = plans.first_where(next => flat.fits(next.from, to, paper))
    best.push(plan else panic("the paper has room for one mark"))
  }

  var runs = List<List<Mark>>(), end = marks.size
  while end > 0 {
    invariant end <= marks.size and runs.flat_map(run => run) == marks[end..]

    runs.insert(0, marks[best[end].from..end])
    end = best[end].from
  }

  runs
}
