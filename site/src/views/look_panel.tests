import test_tabs { css }
import ../support/page { canvas_side, colors_across, cut_list, open_still }

with test_tabs

// Six great circles leave triangles that hold a circle of 21.62 degrees, and 85% of that is 0.1604
// of the ball's diameter.
test "the width is capped as the ball shrinks, and comes back as it grows" {
  tab = open_still()
  tab.click("Remove step 1")
  expect tab.is_visible("The tightest opening allows strips up to 19.2 mm.")
  tab.type("Strip width", "15000")
  tab.type("Ball size", "50")
  expect tab.texts(css("output")) == ["50 mm", "8.0 mm"]
  expect tab.attribute("Strip width", "max") == "8000"
  tab.type("Ball size", "200")
  expect tab.texts(css("output")) == ["200 mm", "15.0 mm"] and tab.value("Strip width") == "15000"
}

// Returns which points along a line across the picture have a strip on them.
fn coverage(code: Str) -> List<Bool> {
  tab = open_still("/?ball={code}")
  side = canvas_side(tab)
  List.filled_by(
    40,
    i => tab.color_at(css("#ball"), side * (0.1 + 0.02 * F64(i)), side / 2.0).a > 0,
  )
}

test "the ball is painted with the capped width, in proportion to its size" {
  set_time_limit(120s)
  at_cap = coverage("dodecahedron.50.8000")
  expect coverage("dodecahedron.50.20000") == at_cap
  expect coverage("dodecahedron.100.16000") == at_cap
  expect coverage("dodecahedron.100.8000") != at_cap
}

test "strips that are too narrow to cut come with a way out" {
  tab = open_still()
  expect tab.has_text(css(".ease"), "Weaves smoothly")
  tab.click("Trim")
  expect tab.has_text(css(".ease"), "Hard in paper")
  tab.type("Ball size", "50")
  expect tab.is_disabled("Strip width")
  tab.click(css(".alert button"))
  expect tab.texts(css("output"))[1] == "3.0 mm" and tab.count(css(".alert")) == 0
}

test "the ball takes the colors that are chosen" {
  tab = open_still()
  expect colors_across(tab).any(color => color.b > color.r)
  tab.click("Rattan")
  expect colors_across(tab).all(color => color.r >= color.g >= color.b)
  tab.click("Lagoon")
  tab.click("By length")
  expect colors_across(tab).all(color => color.b >= color.g >= color.r)
}

test "a ball that's hard in paper offers curved strips, which are no step to undo" {
  tab = open_still("/?ball=cube-trim.120.10000")
  tab.click("Print")
  expect tab.has_text(css(".ease"), "Hard in paper") and tab.is_visible("12 pieces to cut")
  tab.click(each("Print", "Design"))
  tab.click("Use curved strips")
  expect tab.texts(css(".ease")) == ["Cut to the curve. The pieces needn't bend sideways."]
  expect tab.is_disabled("Undo")
  tab.click("Print")
  expect tab.is_visible("8 pieces to cut")
  expect cut_list(tab)
    == ["A 18 556.7 mm 2", "B 18 556.7 mm 2", "C 18 556.7 mm 2", "D 18 556.7 mm 2"]
  tab.click("Straight")
  expect tab.has_text(css(".ease"), "Hard in paper") and tab.is_visible("12 pieces to cut")
}

test "so does one that needs coaxing, but not one that weaves smoothly" {
  tab = open_still("/?ball=prism-carve")
  expect tab.has_text(css(".ease"), "Needs coaxing") and tab.is_visible("Use curved strips")
  tab.click("Takraw")
  expect tab.has_text(css(".ease"), "Weaves smoothly") and not tab.is_visible("Use curved strips")
  for label in ["Print", "Curved"] { tab.click(label) }
  expect tab.texts(css(".ease")) == ["Cut to the curve. The pieces needn't bend sideways."]
}

test "strips that are too narrow at every size need a step taken off" {
  set_time_limit(120s)
  tab = open_still("/?ball=tetrahedron-fan-trim-trim-trim.120.10000")
  expect tab.texts(css("output"))[1] == "0.9 mm" and tab.is_disabled("Strip width")
  expect tab.texts(css(".alert"))
    == ["That's too narrow to cut and read. No size is large enough, so take off a step."]
  expect tab.count(css(".alert button")) == 0
  tab.click("Remove step 4")
  expect tab.count(css(".alert")) == 0 and tab.texts(css("output"))[1] == "3.5 mm"
}
