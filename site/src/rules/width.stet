// The cap on a strip's width. Lengths on paper are whole micrometers, so that they add up exactly.

pub type Micrometers = Size

pub const millimeter = 1000

// Strips fill at most this much of an opening, which leaves room to thread the last ones through.
pub const fill_percent = 85

// The cap is rounded down to this.
pub const tenth = millimeter / 10

pub fn cap(openings: [Micrometers]) -> Micrometers {
  // The 85% and the 0.1 mm are written out, so that a slip in a constant can't change the claims.
  claim every opening in openings { 100 * result <= 85 * opening }
  claim any opening in openings { 100 * (result + 100) > 85 * opening }

  tightest = openings.min() else panic("a ball has openings")
  exact = tightest * fill_percent / 100
  exact - exact % tenth
}

pub fn capped(wanted: Micrometers, openings: [Micrometers]) -> Micrometers {
  claim result == wanted or (result < wanted and result == cap(openings))

  min(wanted, cap(openings))
}

pub fn in_millimeters(length: Int) -> F64 { F64(length) / F64(millimeter) }

pub fn written(length: Int) -> Text { "{in_millimeters(length).to_fixed(1)} mm" }

expect cap([30_000, 10_150, 20_000]) == 8600
expect capped(5000, [10_000]) == 5000 and capped(9000, [10_000]) == 8500
expect written(8600) == "8.6 mm"
