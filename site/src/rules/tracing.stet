// Follows each strip from crossing to crossing until it closes.
import ./solid { Solid, bends }

pub type Level = over | under

// One strip's way through one crossing.
pub data Pass { crossing: Int, level: Level }

// A strip is a loop, so its last pass leads back to its first.
pub type Strip = List<Pass>

pub spec fn alternates(strip: [Pass]) -> Bool {
  strip.size >= 2
    and strip[0].level != strip[strip.size - 1].level
    and every i in 1..strip.size { strip[i - 1].level != strip[i].level }
}

pub spec fn times_made(strips: [Strip], pass: Pass) -> Int {
  strips.sum(strip => strip.count(other => other == pass))
}

// Four arms leave each crossing c. Arms 4c and 4c + 1 are the two ways along the upper strip, and
// 4c + 2 and 4c + 3 along the lower. Each arm is joined to one arm of a neighboring crossing.
pub data Wiring { joined: List<Size> }
  where joined.size % 4 == 0 and every arm in 0..joined.size {
    joined[arm] < joined.size
      and joined[joined[arm]] == arm
      and level_of(joined[arm]) != level_of(arm)
  }

fn level_of(arm: Size) -> Level {
  if arm % 4 < 2 { :over } else { :under }
}

fn pass_of(arm: Size) -> Pass { Pass { crossing: arm / 4, level: level_of(arm) } }

fn opposite(arm: Size) -> Size {
  if arm % 2 == 0 { arm + 1 } else { arm - 1 }
}

pub fn Wiring.crossing_count(self) -> Size { @joined.size / 4 }

// Puts a crossing on each edge. Going counterclockwise round any face, the strip that leaves one
// edge on top reaches the next edge underneath.
pub fn Wiring.of_solid(solid: Solid) -> Wiring {
  edges = solid.edges()
  var joined = List.filled(4 * edges.ends.size, Size(0))
  for face in solid.faces {
    for (before, corner, after) in bends(face) {
      upper = 4 * edges.between(before, corner) + edges.half(before, corner) % 2
      lower = 4 * edges.between(corner, after) + edges.half(corner, after) % 2 + 2
      joined[upper] = lower
      joined[lower] = upper
    }
  }

  Wiring { joined }
}

pub fn Wiring.strips(self) -> List<Strip> {
  claim every strip in result { alternates(strip) }
  claim every pass: Pass {
    times_made(result, pass) == Int(0 <= pass.crossing < @crossing_count())
  }

  var strips = List<Strip>(), made = Set<Pass>()
  for crossing in 0..@crossing_count() {
    invariant @is_closed(made)
    invariant every earlier in 0..crossing {
      made.has(Pass { crossing: earlier, level: :over })
        and made.has(Pass { crossing: earlier, level: :under })
    }

    invariant every strip in strips { alternates(strip) }
    invariant every pass: Pass { times_made(strips, pass) == Int(made.has(pass)) }

    (upper, lower) = (4 * crossing, 4 * crossing + 2)
    if not made.has(pass_of(upper)) { strips.push(@follow(upper, edit made)) }
    if not made.has(pass_of(lower)) { strips.push(@follow(lower, edit made)) }
  }

  strips
}

// Whether the passes are all of real crossings, and none of them leads to a pass outside the set.
spec fn Wiring.is_closed(self, made: Set<Pass>) -> Bool {
  (every pass: Pass {
    if made.has(pass) { 0 <= pass.crossing < @crossing_count() }
  })
    and every arm in 0..@joined.size {
      if made.has(pass_of(arm)) { made.has(pass_of(@joined[arm])) }
    }
}

// Enters a crossing by the arm `start`, and keeps straight on until it's back there.
fn Wiring.follow(self, start: Size, edit made: Set<Pass>) -> Strip {
  proved require @is_closed(made) and start < @joined.size and not made.has(pass_of(start))
  claim @is_closed(made) and made.has(pass_of(start)) and alternates(result)
  claim every pass: Pass {
    Int((old made).has(pass)) + result.count(other => other == pass) == Int(made.has(pass))
  }

  var strip: Strip = [pass_of(start)]
  var exit = opposite(start)
  made.add(pass_of(start))
  while @joined[exit] != start {
    // The only loose arms are `start` and `exit`, so the next pass can't have been made already.
    invariant every arm in 0..@joined.size {
      if made.has(pass_of(arm)) and arm != start and arm != exit {
        made.has(pass_of(@joined[arm])) and @joined[arm] != start and @joined[arm] != exit
      }
    }

    invariant exit < @joined.size and exit != start
    invariant made.has(pass_of(start)) and made.has(pass_of(exit))
    invariant every pass: Pass {
      if made.has(pass) { 0 <= pass.crossing < @crossing_count() }
    }

    invariant strip.first() == pass_of(start) and strip.last() == pass_of(exit)
    invariant every i in 1..strip.size { strip[i - 1].level != strip[i].level }
    invariant every pass: Pass {
      Int((old made).has(pass)) + strip.count(other => other == pass) == Int(made.has(pass))
    }

    entry = @joined[exit]
    strip.push(pass_of(entry))
    made.add(pass_of(entry))
    exit = opposite(entry)
  }

  strip
}
