import test_tabs { css }
import ../support/page { open_still, pressed_buttons, print_choices }

with test_tabs

test "a ball that's too large for A5 has no sheets, says why, and can be shrunk to fit" {
  set_time_limit(120s)
  tab = open_still("/?ball=tetrahedron.{each(230, 300)}.40000&paper=a5{each("", "&strips=curved")}")
  expect print_choices(tab)[0] == "A5" and tab.has_text(css(".sheets"), "too large for A5")
  expect tab.count(css(".sheet")) == 0 and tab.is_disabled("Print 0 sheets")
  expect not tab.has_text(css(".panel"), "to cut")
  tab.click("Shrink the ball to 229 mm")
  expect print_choices(tab)[0] == "A5" and tab.count(css(".too-large")) == 0
  expect tab.has_text(css(".panel"), "12 pieces to cut") and not tab.is_disabled("Print 6 sheets")
  tab.click("Undo")
  expect tab.count(css(".too-large")) == 1
  tab.click("A4")
  expect tab.count(css(".too-large")) == 0 and tab.is_visible("12 pieces to cut")
}

test "with a ball that's too large for A5, the guide keeps its place, and printing says why" {
  set_time_limit(120s)
  tab = open_still("/?ball=tetrahedron.300")
  for label in ["Weave", "Next strip", "3 under A", "Print", "A5", "Weave"] { tab.click(label) }
  expect tab.has_text(css(".panel"), "too large for A5") and tab.count(css(".run")) == 0
  expect tab.texts(css(".marks button")) == ["1 under A", "5 over C", "3 under A", "6 over C"]
  expect pressed_buttons(tab) == ["3 under A"]
  tab.click("Design")
  tab.set_printing(true)
  expect tab.is_visible(css(".too-large")) and tab.count(css(".sheet")) == 0
}
