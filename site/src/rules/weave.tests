import ./seeds { Seed }
import ./tracing { Wiring }

test "a tetrahedron gives the Borromean rings, numbered in the order they're met" {
  strips = Weave(Wiring.of_solid(Seed.tetrahedron.solid())).strips
  written = strips.map(strip => strip.map(pass => "{pass.crossing} {pass.level.name}").join(", "))
  expect written == [
    "1 over, 2 under, 3 over, 4 under",
    "1 under, 5 over, 3 under, 6 over",
    "6 under, 4 over, 5 under, 2 over",
  ]
}

expect strip_name(0) == "A" and strip_name(25) == "Z"
expect strip_name(26) == "AA" and strip_name(53) == "BB"
