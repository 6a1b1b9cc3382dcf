import ./marks { Mark }
import ./tracing { Pass }

test "uneven crossings are placed by the paper that comes before each" {
  pass = Pass { crossing: 1, level: :over }
  uneven = [(3000, 5000), (5000, 11_000), (11_000, 2000)].map(((before, after)) => Mark {
    pass,
    crossed: 0,
    slant: 90,
    before,
    after,
  })

  piece = Piece { strip: 0, part: 0, marks: uneven, previous: uneven[2], next: uneven[0] }
  expect piece.positions() == [3000, 13_000, 35_000] and piece.length() == 37_000
}
