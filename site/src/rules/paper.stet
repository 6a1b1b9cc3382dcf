// The sizes of paper, which is printed in landscape, and the room on each.
import ./width { millimeter }

pub table Paper | label: Str | across: Int | down: Int {
  a5            | "A5"       | 210_000     | 148_000
  a4            | "A4"       | 297_000     | 210_000
  letter        | "Letter"   | 279_400     | 215_900
  a3            | "A3"       | 420_000     | 297_000
}

// Without color, the strips are outlines for colored paper, so each color needs its own sheets.
pub table Ink | label: Str {
  color       | "In color"
  outline     | "For colored paper"
}

// Few printers can reach the edge of a sheet.
pub const margin = 10 * millimeter

// The title and the ruler go above the first row.
pub const heading_height = 14 * millimeter
pub const row_gap = 3 * millimeter

// Each piece starts with a tab, onto which the end of the piece before it is glued.
pub const tab_length = 10 * millimeter

// The longest piece that fits across a sheet, without its tab.
pub fn Paper.room(self) -> Int { @across - 2 * margin - tab_length }

// The room between the margins and below the heading.
pub fn Paper.room_across(self) -> Int { @across - 2 * margin }
pub fn Paper.room_down(self) -> Int { @down - 2 * margin - heading_height }

pub type StripWidth = Int where 0 <= it <= 40 * millimeter

pub fn row_top(row: Int, strip_width: StripWidth) -> Int {
  margin + heading_height + row * (strip_width + row_gap)
}

// No strip is printed on the heading, or on another strip.
pub proof fn rows_are_apart(upper: Size, lower: Size, strip_width: StripWidth) {
  require upper < lower
  claim margin + heading_height <= row_top(upper, strip_width)
  claim row_top(upper, strip_width) + strip_width < row_top(lower, strip_width)
}

pub fn Paper.rows(self, strip_width: StripWidth) -> Size {
  claim result >= 1
  claim every row in 0..result { row_top(row, strip_width) + strip_width <= @down - margin }
  claim row_top(result, strip_width) + strip_width > @down - margin

  (@down - 2 * margin - heading_height + row_gap) / (strip_width + row_gap)
}
