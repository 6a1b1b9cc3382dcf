// The colors of the strips.
import colors { Color }
import ./ball { Ball }
import ./solid

pub table Scheme | label: Str {
  festival       | "Festival"
  rattan         | "Rattan"
  winter         | "Winter"
  lagoon         | "Lagoon"
  blossom        | "Blossom"
}

pub const color_count = 6

table codes(scheme: Scheme) -> [u32; 6] {
  :festival => [0xee5a48, 0xf7b733, 0x2fb5a3, 0xf6ead2, 0x4f86d9, 0xc46bb8]
  :rattan   => [0xe3bd7d, 0xc48d4d, 0xf1dcab, 0xa5693a, 0xd6a560, 0xead096]
  :winter   => [0xd63c3c, 0xf7f2e7, 0x3a9465, 0xe2b54f, 0xa82b3e, 0x9cc7a4]
  :lagoon   => [0x2a8fc4, 0xe9f5f2, 0x3cc4b7, 0x3f62b5, 0x9fdbe6, 0xf0d79a]
  :blossom  => [0xf08fa8, 0xfcf0e4, 0xb394d9, 0xf9bf94, 0xd4588a, 0xaed3a5]
}

pub fn Scheme.colors(self) -> List<Color> {
  codes(self).map(code => colors.rgb(u8.wrap(code >> 16), u8.wrap(code >> 8), u8.wrap(code)))
}

pub table Coloring | label: Str {
  strip            | "Strip by strip"
  length           | "By length"
}

// Returns which of a scheme's colors each strip takes.
pub fn Coloring.choose(self, ball: Ball) -> List<Int> {
  groups = match self {
    :strip => List.filled_by(ball.weave.strips.size, strip => Int(strip))
    :length => groups_by_length(ball)
  }

  groups.map(group => group % color_count)
}

// Strips that the ball's symmetry makes alike have the same length, so this shows that symmetry.
fn groups_by_length(ball: Ball) -> List<Int> {
  var lengths = List<F64>(), groups = List<Int>()
  for strip in ball.weave.strips {
    length = solid.sides(strip.map(pass => pass.crossing))
      .sum(((from, to)) => ball.curve(from, to).length())
    group = lengths.find_where(known => known.is_near(length, 1e-6)) else lengths.size
    if group == lengths.size { lengths.push(length) }
    groups.push(group)
  }

  groups
}
