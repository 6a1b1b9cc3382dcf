import ../support/balls { SizedBall, cutouts_of }

test "straight pieces start a new sheet when one is full, or the kind of paper changes" {
  cut = SizedBall("dodecahedron.100").cut(:a4, :straight)
  expect deal(cut, :a4, 16_000, [0; 6]).map(rows => rows.size) == [9, 3]
  by_stock = deal(cut, :a4, 16_000, [0, 1, 0, 1, 2, 0])
  listed = by_stock.map(rows => rows.map(piece => piece.name()).join(" "))
  expect listed == ["A1 A2 C1 C2 F1 F2", "B1 B2 D1 D2", "E1 E2"]
}

fn names(sheets: [List<Spot>]) -> List<Text> {
  sheets.map(spots => spots.map(spot => spot.drawn.piece.name()).join(" "))
}

// Each piece is a little over 100 mm high, so two fill the 263 mm below A3's heading.
test "large curved pieces have a row each, and a new sheet starts when the next row wouldn't fit" {
  sheets = arrange(cutouts_of("cube-carve.120.10000", :a3), :a3, [0; 6])
  expect names(sheets) == ["A1 B1", "C1 D1", "E1 F1"]
  expect sheets[0].map(spot => (spot.left / 1000, spot.top / 1000)) == [(10, 24), (10, 127)]
}

test "small curved pieces share rows, so 180 half rings take five sheets at most" {
  sheets = arrange(cutouts_of("dodecahedron-trim-split.120.10000", :a4), :a4, [0; 90])
  expect sheets.sum(spots => Int(spots.size)) == 180 and sheets.size <= 5
}

test "each kind of paper has its own sheets of curved pieces" {
  sheets = arrange(cutouts_of("dodecahedron.100.10000", :a4), :a4, [0, 1, 0, 1, 2, 0])
  expect names(sheets) == ["A1 A2 C1 C2 F1 F2", "B1 B2 D1 D2", "E1 E2"]
}
