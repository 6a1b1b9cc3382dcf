// Finished designs to start from, from the quickest to weave to the slowest.
import ./design { Design }
import ./link

pub table Idea | label: Str | code: Str {
  bauble       | "Bauble"   | "cube.70.17000.winter.strip"
  takraw       | "Takraw"   | "dodecahedron.130.20800.rattan.strip"
  carnival     | "Carnival" | "icosahedron-trim.120.10000.festival.strip"
  lantern      | "Lantern"  | "icosahedron-split.160.11500.winter.strip"
  temari       | "Temari"   | "cube-swirl-fan.180.10000.blossom.strip"
  globe        | "Globe"    | "dodecahedron-fan-trim.240.10000.lagoon.length"
}

pub fn Idea.design(self) -> Design { link.parse_design(@code) }
