// Puts the pieces on sheets. Here `stocks` has a kind of paper for each strip, and each sheet is of
// one kind.
import ./cutout { Cutout }
import ./paper { Paper, StripWidth, heading_height, margin, row_gap }
import ./pieces { Piece }

pub type Sheet = straight(List<Piece>) | curved(List<Spot>)

// Where the top left of a curved piece's box goes on its sheet, in micrometers.
pub data Spot { drawn: Cutout, left: Int, top: Int }

pub fn Sheet.first_strip(self) -> Size {
  match self {
    :straight(rows) => rows[0].strip
    :curved(spots) => spots[0].drawn.piece.strip
  }
}

// Gives each straight piece a row of its own.
pub fn deal(
  cut: [Piece],
  paper: Paper,
  strip_width: StripWidth,
  stocks: [Int],
) -> List<List<Piece>> {
  claim is_permutation(result.flat_map(rows => rows), cut)
  claim every rows in result { 1 <= rows.size <= paper.rows(strip_width) }
  claim every rows in result {
    every piece in rows { stocks.get(piece.strip) == stocks.get(rows[0].strip) }
  }

  // A sheet only has rows to spare if it's the last, or the next is of another kind.
  claim every i in 1..result.size {
    result[i - 1].size == paper.rows(strip_width)
      or stocks.get(result[i - 1][0].strip) != stocks.get(result[i][0].strip)
  }

  row_count = paper.rows(strip_width)
  var sheets = List<List<Piece>>(), last = List<Piece>()
  sorted = cut.sorted_by(piece => stocks[piece.strip])
  for at, piece in sorted {
    invariant identical(sheets.flat_map(rows => rows) + last, sorted[..at])

    is_other_stock = last.any(other => stocks[other.strip] != stocks[piece.strip])
    if is_other_stock or last.size == row_count { sheets.push(replace(edit last, [])) }

    last.push(piece)
  }

  if not last.is_empty() { sheets.push(last) }
  prove identical(sheets.flat_map(rows => rows), sorted)
  sheets
}

spec fn Spot.is_in_margins(self, paper: Paper) -> Bool {
  margin <= @left
    and @left + @drawn.across <= paper.across - margin
    and margin + heading_height <= @top
    and @top + @drawn.down <= paper.down - margin
}

// The 3 mm is written out, so that a slip in a constant can't change the claim.
spec fn are_apart(spots: [Spot]) -> Bool {
  every i, later in spots {
    every earlier in spots[..i] {
      earlier.left + earlier.drawn.across + 3000 <= later.left
        or earlier.top + earlier.drawn.down + 3000 <= later.top
    }
  }
}

// A piece only begins a row if there's no room for it beside the one before.
spec fn share_rows(spots: [Spot], paper: Paper) -> Bool {
  every i in 1..spots.size {
    (earlier, later) = (spots[i - 1], spots[i])
    earlier.top == later.top
      or earlier.left + earlier.drawn.across + 3000 + later.drawn.across > paper.across - margin
  }
}

spec fn are_one_stock(spots: [Spot], stocks: [Int]) -> Bool {
  every spot in spots {
    stocks.get(spot.drawn.piece.strip) == stocks.get(spots[0].drawn.piece.strip)
  }
}

// Sets curved pieces side by side, in rows that read from left to right.
pub fn arrange(cutouts: [Cutout], paper: Paper, stocks: [Int]) -> List<List<Spot>> {
  require cutouts.all(
    drawn => drawn.across <= paper.room_across() and drawn.down <= paper.room_down()
  )
  claim is_permutation(result.flat_map(spots => spots).map(spot => spot.drawn), cutouts)
  claim every spots in result { not spots.is_empty() and are_one_stock(spots, stocks) }
  claim every spots in result { are_apart(spots) and share_rows(spots, paper) }
  claim every spots in result {
    every spot in spots { spot.is_in_margins(paper) }
  }

  first_top = margin + heading_height
  var sheets = List<List<Spot>>(), last = List<Spot>()
  var left = margin, top = first_top, next_top = first_top
  sorted = cutouts.sorted_by(drawn => stocks[drawn.piece.strip])
  for at, drawn in sorted {
    invariant identical(
      (sheets.flat_map(spots => spots) + last).map(spot => spot.drawn),
      sorted[..at],
    )

    invariant are_one_stock(last, stocks) and are_apart(last) and share_rows(last, paper)

    // Each piece so far is above the next row, and is above this one or to the left in it.
    invariant margin <= left and first_top <= top <= next_top
    invariant every spot in last {
      bottom = spot.top + spot.drawn.down + row_gap
      bottom <= next_top and (bottom <= top or spot.left + spot.drawn.across + row_gap <= left)
    }

    invariant if last.last() is some(spot) {
      spot.top == top and spot.left + spot.drawn.across + row_gap == left
    } else {
      left == margin and top == first_top
    }

    if left + drawn.across > paper.across - margin {
      left = margin
      top = next_top
    }

    is_other_stock = last.any(other => stocks[other.drawn.piece.strip] != stocks[drawn.piece.strip])
    if is_other_stock or top + drawn.down > paper.down - margin {
      sheets.push(replace(edit last, []))
      left = margin
      top = first_top
      next_top = first_top
    }

    last.push(Spot { drawn, left, top })
    left += drawn.across + row_gap
    next_top = max(next_top, top + drawn.down + row_gap)
  }

  if not last.is_empty() { sheets.push(last) }
  prove identical(sheets.flat_map(spots => spots).map(spot => spot.drawn), sorted)
  sheets
}
