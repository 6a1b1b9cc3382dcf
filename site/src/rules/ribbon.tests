import ../support/balls { ball_of, ribbon_of }
import ../support/plane { crosses_itself }
import ./design
import ./marks

test "a carved cube's whole strip takes about 296 by 100 mm, which fits A3 and not A4" {
  (ribbon, _) = ribbon_of("cube-carve.120.10000")
  frame = Frame(ribbon.piece(0, 8))
  expect (frame.across / 1000, frame.down / 1000) == (295, 100)
  expect ribbon.is_clear(0, 8) and ribbon.fits(0, 8, :a3) and not ribbon.fits(0, 8, :a4)
}

test "a strip that turns 852 degrees would fit on A3 whole, but crosses itself" {
  (ribbon, unrolled) = ribbon_of("cube-swirl-carve.120.10000", strip: each(0..6))
  (start, end) = (ribbon.ribs[ribbon.cuts[0]].pose, ribbon.ribs[ribbon.cuts[unrolled.size]].pose)
  expect (end.along - start.along).to_fixed(1) == "767.4"
  expect (end.heading - start.heading).abs().to_degrees().round() == 852.0
  expect ribbon.fits(0, unrolled.size, :a3) and not ribbon.is_clear(0, unrolled.size)
}

test "a ring runs into its own tab, and half of it doesn't" {
  (ribbon, unrolled) = ribbon_of("dodecahedron-trim-split.120.10000")
  expect unrolled.size == 8 and ribbon.fits(0, 8, :a4)
  expect not ribbon.is_clear(0, 8) and ribbon.is_clear(0, 4) and ribbon.is_clear(4, 8)
}

test "a piece is clear just when its outline doesn't cross itself, unless it's a near thing" {
  set_time_limit(120s)
  (ribbon, unrolled) = ribbon_of(
    each(
      "cube-swirl-carve.120.10000",
      "dodecahedron-trim-split.50.3000",
      "tetrahedron-trim-split-carve-fan.300.40000",
    )
  )

  count = min(unrolled.size, 20)
  for from in 0..count by 3 {
    for to in from + 1..=count {
      corners = outline(ribbon.piece(from, to))
      expect ribbon.is_clear(from, to) != crosses_itself(corners)
    }
  }
}

fn tab_lengths(ribbon: Ribbon) -> List<F64> {
  List.filled_by(ribbon.tabs.size, i => {
    ribbon.ribs[ribbon.cuts[i]].pose.along - ribbon.ribs[ribbon.tabs[i]].pose.along
  })
}

test "a tab is 10 mm long, unless that would take it right round a tiny ring" {
  for (diameter, shortest) in [(50, "7.0"), (60, "9.0"), (70, "10.0")] {
    ball = ball_of("tetrahedron-fan-split-trim-carve")
    strip_width = design.strip_width(ball, diameter, 3000)
    lengths = ball.weave.strips.flat_map(strip => {
      tab_lengths(Ribbon(ball, marks.unroll(ball, strip, diameter), strip_width))
    })

    expect lengths.min()?.to_fixed(1) == shortest and lengths.max()?.to_fixed(1) == "10.0"
  }
}
