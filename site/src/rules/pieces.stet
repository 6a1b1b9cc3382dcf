// Splits a strip that's too long for the paper.
import ./marks { Mark, max_reach }
import ./width { Micrometers, millimeter }

pub fn length(marks: [Mark]) -> Int { marks.sum(mark => mark.length()) }

// The same for claims, where it can't overflow.
pub spec fn paper_for(marks: [Mark]) -> Int { marks.sum(mark => mark.before + mark.after) }

// Returns as few runs as will fit in `room`. The longest is as short as it can be, to a millimeter,
// which usually evens them out, though the last may still be much shorter.
pub fn split(marks: [Mark], room: Micrometers) -> List<List<Mark>> {
  proved require room >= 2 * max_reach
  claim result.flat_map(run => run) == marks
  claim every run in result { not run.is_empty() and paper_for(run) <= room }
  claim if paper_for(marks) <= room { result.size <= 1 }

  if marks.is_empty() { return [] }
  if length(marks) <= room { return [marks] }
  fewest = fill(marks, room)
  for limit in length(marks) / fewest.size..room by millimeter {
    runs = fill(marks, limit)
    if runs.size == fewest.size { return runs }
  }

  fewest
}

// Makes each run as long as `limit` allows, though it always has at least one mark.
fn fill(marks: [Mark], limit: Int) -> List<List<Mark>> {
  claim result.flat_map(run => run) == marks
  claim every run in result {
    not run.is_empty() and paper_for(run) <= max(limit, 2 * max_reach)
  }

  var runs = List<List<Mark>>(), last = List<Mark>(), used = 0
  for at, mark in marks {
    invariant runs.flat_map(run => run) + last == marks[..at]
    invariant used == paper_for(last) and used <= max(limit, 2 * max_reach)

    if not last.is_empty() and used + mark.length() > limit {
      runs.push(replace(edit last, []))
      used = 0
    }

    last.push(mark)
    used += mark.length()
  }

  if not last.is_empty() { runs.push(last) }
  runs
}
