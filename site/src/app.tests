import test_tabs { css }
import ./support/page { canvas_side, caption, open_still }

with test_tabs

test "the page opens on a ball" {
  tab = open_still()
  expect caption(tab) == ["Icosahedron, trim", "10 strips · 90 crossings · 120 mm"]
  middle = canvas_side(tab) / 2.0
  expect tab.color_at(css("#ball"), middle, middle).a == 255
  expect tab.color_at(css("#ball"), 10.0, 10.0).a == 0
}

test "every tab fits a phone, even with the longest recipe" {
  set_time_limit(120s)
  tab = open_still("/?ball=tetrahedron{"-carve".repeat(6)}")
  tab.resize(360, 740)
  for label in ["Print", "Weave", "Design"] {
    tab.click(label)
    expect not tab.overflows_horizontally(css("html"))
  }
}

test "the page survives someone who presses anything" {
  set_time_limit(180s)
  tab = open_still("/?ball=cube")
  tab.click(each("Design", "Print", "Weave"))
  tab.run_random_steps(40)
  expect tab.is_visible("The Woven Ball")
}
