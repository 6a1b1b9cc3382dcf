// The strips of a ball, with their crossings numbered for the person who weaves it.
import ./tracing { Pass, Strip, Wiring, alternates, times_made }

// In these strips a pass's `crossing` is its printed number, from 1. Crossing n lies on the solid's
// edge `edges[n - 1]`.
pub type Weave { pub readonly strips: List<Strip>, pub readonly edges: List<Int> }
  // Every number appears once over and once under, and no other number appears.
  claim every pass: Pass {
    times_made(@strips, pass) == Int(1 <= pass.crossing <= @edges.size)
  }
  claim every strip in @strips { alternates(strip) }

// Numbers the crossings in the order that a weaver meets them, so the first strip reads 1, 2, 3.
pub fn Weave.new(wiring: Wiring) -> Weave {
  claim is_permutation(result.edges, range_list(0, wiring.crossing_count()))

  traced = wiring.strips()
  edges = in_order_met(traced, wiring.crossing_count())
  var strips = List<Strip>()
  for at, strip in traced {
    invariant every pass: Pass {
      times_made(strips, pass)
        == if 1 <= pass.crossing <= edges.size {
          times_made(traced[..at], on_edge(pass, edges))
        } else {
          0
        }
    }

    strips.push(numbered(strip, edges))
  }

  Weave { strips, edges }
}

fn in_order_met(strips: [Strip], count: Size) -> List<Int> {
  claim is_permutation(result, range_list(0, count))
  claim are_distinct(result)
  claim every edge: Int { result.has(edge) == (0 <= edge < count) }

  met = strips.flat_map(strip => strip.map(pass => pass.crossing))
  first_met = List.filled_by(count, edge => met.find(edge) else panic("no edge is left out"))
  List.filled_by(count, edge => Int(edge)).sorted_by(edge => first_met[edge])
}

fn numbered(strip: [Pass], edges: [Int]) -> Strip {
  proved require are_distinct(edges) and alternates(strip)
  claim alternates(result)
  claim every pass: Pass {
    result.count(other => other == pass)
      == if 1 <= pass.crossing <= edges.size {
        strip.count(other => other == on_edge(pass, edges))
      } else {
        0
      }
  }

  var passes = List<Pass>()
  for at, next in strip {
    invariant every pass: Pass {
      passes.count(other => other == pass)
        == if 1 <= pass.crossing <= edges.size {
          strip[..at].count(other => other == on_edge(pass, edges))
        } else {
          0
        }
    }

    index = edges.find(next.crossing) else panic("no edge is left out")
    passes.push(Pass { ..next, crossing: index + 1 })
  }

  passes
}

spec fn on_edge(pass: Pass, edges: [Int]) -> Pass {
  require 1 <= pass.crossing <= edges.size

  Pass { ..pass, crossing: edges[pass.crossing - 1] }
}

spec fn are_distinct(edges: [Int]) -> Bool {
  every i in 0..edges.size {
    every j in 0..i { edges[i] != edges[j] }
  }
}

// Strips are called A to Z, and then AA, AB and so on.
pub fn strip_name(index: Size) -> Text {
  letter = "{Char(u8(65 + index % 26))}"
  if index < 26 { letter } else { strip_name(index / 26 - 1) + letter }
}
