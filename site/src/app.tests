import test_tabs { css }
import ./support/page { canvas_side, caption, open_still, pressed_buttons }

with test_tabs

test "the page opens on a ball" {
  tab = open_still()
  expect caption(tab) == ["Icosahedron, trim", "10 strips · 90 crossings · 120 mm"]
  middle = canvas_side(tab) / 2.0
  expect tab.color_at(css("#ball"), middle, middle).a == 255
  expect tab.color_at(css("#ball"), 10.0, 10.0).a == 0
}

test "README.md's first ball goes as it says" {
  set_time_limit(120s)
  tab = open_still()
  tab.click("Takraw")
  expect caption(tab)[1] == "6 strips · 30 crossings · 130 mm"
  for label in ["Print", "A4", "In color", "Straight"] { tab.click(label) }
  expect tab.is_enabled("Print 2 sheets") and tab.is_visible("12 pieces to cut")
  tab.click("Weave")
  expect tab.has_text(css(".task"), "Clip it into a loop")
  tab.click("Next strip")
  expect tab.texts(css(".panel h2"))[0] == "Strip B 2 of 6"
    and pressed_buttons(tab) == ["1 under A"]
}

test "every tab fits a phone, even with the longest recipe" {
  set_time_limit(120s)
  tab = open_still("/?ball=tetrahedron{"-carve".repeat(6)}")
  tab.resize(360, 740)
  for label in ["Print", "Weave", "Design"] {
    tab.click(label)
    expect not tab.overflows_horizontally(css("html"))
  }
}

test "the page survives someone who presses anything" {
  set_time_limit(180s)
  tab = open_still("/?ball=cube")
  tab.click(each("Design", "Print", "Weave"))
  tab.run_random_steps(40)
  expect tab.is_visible("The Woven Ball")
}
